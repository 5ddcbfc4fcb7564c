import shading { vec2 }
import ../rules/drift { Species }
import ./angling
import ./insects

const lie = vec2(300, 0)

fn ledger_with(species: Species, at: Vec2) -> Ledger {
  var ledger = Ledger()
  ledger.admit(0, 1000)
  ledger.admit(1, 1000)
  ledger.add_insect(Insect { species, at })
  ledger
}

fn chase_from(from: Vec2, trout: Int, habitat: Habitat, edit ledger: Ledger) -> Chase? {
  start_chase(trout, 40, from, in_sight(from, ledger.drift), habitat, edit ledger)
}

fn advance(edit chase: Chase, edit ledger: Ledger) {
  var rod = Rod()
  _ = chase.advance(edit ledger, edit rod, 1.0 / 60.0)
}

fn play_out(edit chases: [Chase], habitat: Habitat, edit ledger: Ledger) {
  for _ in 0..150 {
    insects.carry(edit ledger, habitat.current, 0.0, 1.0 / 60.0)
    for edit chase in chases { advance(edit chase, edit ledger) }
  }
}

test "a trout aims ahead of an insect, catches it, and comes home the richer" {
  var habitat = Habitat([]), ledger = ledger_with(:sedge, vec2(260, 40))
  var chases = [chase_from(lie, 0, habitat, edit ledger) else panic("no chase")]
  cost = chases[0].dart.cost
  expect chases[0].petal.tip.x > 275 and ledger.reserve(0) == 1000 - cost

  play_out(edit chases, habitat, edit ledger)
  expect chases[0].is_over() and (chases[0].petal.snout() - lie).length() < 0.1
  expect ledger.reserve(0) == 1200 - cost and cost < 200
}

test "a trout ignores a far midge, a mayfly that's getting away, and one behind a stone" {
  stone = obstacles.Obstacle { id: 0, kind: :stone, at: vec2(300, 32), radius: 20 }
  (species, at, habitat) = each(
    (Species.midge, vec2(270, 60), Habitat([])),
    (Species.mayfly, vec2(370, 0), Habitat([])),
    (Species.mayfly, vec2(285, 66), Habitat([stone])),
  )
  var ledger = ledger_with(species, at)
  expect chase_from(lie, 0, habitat, edit ledger) is none
  expect ledger.reserve(0) == 1000
}

test "when two trout go for one insect, both pay and only one eats" {
  var habitat = Habitat([]), ledger = ledger_with(:mayfly, vec2(270, 42))
  var chases = [
    chase_from(lie, 0, habitat, edit ledger) else panic("no chase"),
    chase_from(vec2(300, 90), 1, habitat, edit ledger) else panic("no chase"),
  ]
  play_out(edit chases, habitat, edit ledger)
  expect chases.count(chase => chase.petal.is_catch) == 1
  expect ledger.in_trout() == 2340 - chases.sum(chase => chase.dart.cost)
}

test "when two trout dart for one fly, both pay, and the first to reach it takes it" {
  var habitat = Habitat([]), ledger = ledger_with(:midge, vec2(700, 0)), rod = Rod()
  rod.cast(:mayfly, vec2(270, 42), [])
  var chases = List<Chase>()
  for trout, from in [vec2(300, 110), lie] {
    noticed = in_sight(from, ledger.drift, fly: rod.fly())
    chases.push(start_chase(trout, 40, from, noticed, habitat, edit ledger) else panic("no chase"))
  }

  expect chases[1].dart.chance.millis < chases[0].dart.chance.millis
  for _ in 0..80 {
    angling.carry_fly(edit rod, habitat, 0.0, 1.0 / 60.0)
    for edit chase in chases { _ = chase.advance(edit ledger, edit rod, 1.0 / 60.0) }
  }

  expect rod.trout() == 1 and chases.map(chase => chase.petal.is_catch) == [false, true]
  expect [0, 1].map(trout => ledger.reserve(trout)) == chases.map(chase => 1000 - chase.dart.cost)
}

test "a trout takes an insect that has wriggled 7 cm aside, and misses one that's 8 cm away" {
  (aside, is_caught) = each((F32(7.4), true), (F32(7.6), false))
  way = each(vec2(1, 0), vec2(-1, 0), vec2(0, 1), vec2(0.6, -0.8))
  var ledger = ledger_with(:sedge, vec2(260, 40))
  var chase = chase_from(lie, 0, Habitat([]), edit ledger) else panic("no chase")
  ledger.move_insect(0, chase.petal.tip + way * aside)
  for _ in 0..150 { advance(edit chase, edit ledger) }
  expect chase.is_over() and chase.petal.is_catch == is_caught
  expect ledger.drift.insects.has(0) != is_caught
  expect ledger.reserve(0) == 1000 - chase.dart.cost + if is_caught { 200 } else { 0 }
}

test "a dart's cost is booked as darting" {
  var ledger = ledger_with(:sedge, vec2(260, 40))
  chase = chase_from(lie, 0, Habitat([]), edit ledger) else panic("no chase")
  expect (ledger.swimming, ledger.darting, ledger.growing) == (0, chase.dart.cost, 0)
}

// Mayflies all around a place, 10 cm apart, wherever one could float.
fn mayflies_around(center: Vec2, habitat: Habitat) -> List<Insect> {
  List
    .filled_by(441, k => center + vec2(F32(k % 21 - 10), F32(k / 21 - 10)) * 10)
    .filter(at => obstacles.clearance(habitat.obstacles, at) > 12)
    .map(at => Insect { species: :mayfly, at })
}

test "a trout gets to the tip of its dart at the time that it foresaw, to within a step" {
  var habitat = Habitat([]), times = Set<Int>()
  for insect in mayflies_around(lie, habitat) {
    var ledger = ledger_with(insect.species, insect.at), steps = 0
    var chase = chase_from(lie, 0, habitat, edit ledger) else continue
    while chase.petal.progress < 1 {
      advance(edit chase, edit ledger)
      steps += 1
    }

    expect 0 <= steps - chase.dart.chance.millis * 60 / 1000 <= 1
    expect (chase.petal.snout() - chase.petal.tip).length() < 0.01
    times.add(chase.dart.chance.millis)
  }

  expect times.size == foresight_millis.size
}

// Where the current takes something in this time, worked out a millisecond at a time.
fn drifted(from: Vec2, millis: Int, habitat: Habitat) -> Vec2 {
  var at = from
  for _ in 0..millis { at += habitat.current.velocity(at) / 1000 }
  at
}

// Each meeting that the largest trout could go for, from a lie.
fn meetings_from(home: Vec2, habitat: Habitat) -> List<(Insect, Meeting)> {
  mayflies_around(home, habitat)
    .flat_map(
      insect => foresee(home, :insect(0), insect, habitat).map(meeting => (insect, meeting))
    )
    .filter(((_, meeting)) => darts.judge(meeting.chance, 60, 1000) == :worth_chasing)
}

test "a trout foresees where the current takes an insect, nearly enough to catch it" {
  habitat = Habitat(obstacles.opening())
  errors = meetings_from(habitat.lies[each(0..6)].at, habitat).map(
    ((insect, meeting)) => (
      meeting.at - drifted(insect.at, meeting.chance.millis, habitat)
    ).length()
  )
  expect errors.size > 100 and errors.all(error => error < 7.5)
  expect errors.count(error => error < 1) * 2 > errors.size
}

test "a dart is priced by the water on the far half of its way, and not by the lie's" {
  habitat = Habitat(obstacles.opening())
  home = habitat.lies[each(0..6)].at
  var dearer = 0
  for (_, meeting) in meetings_from(home, habitat) {
    speeds = List.filled_by(21, k => habitat.current.speed(home.mix(meeting.at, 0.5 + F32(k) / 40)))
    current = F32(meeting.chance.current)
    expect speeds.any(speed => speed < current + 0.01) and speeds.any(speed => speed > current - 1)
    if current > habitat.current.speed(home) + 20 { dearer += 1 }
  }

  expect dearer > 50
}

test "from behind the boot, a midge out in the fast water is in reach but too dear" {
  habitat = Habitat([obstacles.opening()[0]])
  (home, at) = (vec2(305, 8), vec2(270, 68))
  expect habitat.current.speed(home) < 10 and habitat.current.speed(at) > 70
  (species, verdict) =
    each((Species.midge, Verdict.not_worth_it), (Species.sedge, Verdict.worth_chasing))
  expect best_verdict(foresee(home, :insect(0), Insect { species, at }, habitat), 40, 1000)
    == verdict

  var ledger = ledger_with(species, at)
  expect (chase_from(home, 0, habitat, edit ledger) is none) == (species == :midge)
}

test "a trout doesn't dart through the stone that it lies behind" {
  var ledger = ledger_with(:mayfly, vec2(20, -118))
  expect chase_from(vec2(120, -88), 0, Habitat(obstacles.opening()), edit ledger) is none
  expect chase_from(vec2(120, -88), 0, Habitat([]), edit ledger) is not none
}

// Both are in reach, but the one that's farther down would be past 840 cm by then.
test "a trout doesn't pay to dart for an insect that will have washed away" {
  (x, is_chased) = each((F32(803), true), (F32(815), false))
  var ledger = ledger_with(:mayfly, vec2(x, 0))
  noticed = in_sight(vec2(760, 0), ledger.drift)
  chase = start_chase(0, 60, vec2(760, 0), noticed, Habitat([]), edit ledger)
  expect (chase is not none) == is_chased
}
