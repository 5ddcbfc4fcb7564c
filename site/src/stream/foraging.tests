import shading { vec2 }
import ../rules/drift { Species }
import ./insects

const lie = vec2(300, 0)

fn ledger_with(species: Species, at: Vec2) -> Ledger {
  var ledger = Ledger()
  ledger.admit(0, 1000)
  ledger.admit(1, 1000)
  ledger.add_insect(Insect { species, at })
  ledger
}

fn chase_from(from: Vec2, trout: Int, habitat: Habitat, edit ledger: Ledger) -> Chase? {
  start_chase(trout, 40, from, in_sight(from, ledger.drift), habitat, edit ledger)
}

fn play_out(edit chases: [Chase], habitat: Habitat, edit ledger: Ledger) {
  for _ in 0..150 {
    insects.carry(edit ledger, habitat.current, 0.0, 1.0 / 60.0)
    for edit chase in chases { _ = chase.advance(edit ledger, 1.0 / 60.0) }
  }
}

test "a trout aims ahead of an insect, catches it, and comes home the richer" {
  var habitat = Habitat([]), ledger = ledger_with(:sedge, vec2(260, 40))
  var chases = [chase_from(lie, 0, habitat, edit ledger) else panic("no chase")]
  cost = chases[0].dart.cost
  expect chases[0].petal.tip.x > 275 and ledger.reserve(0) == 1000 - cost

  play_out(edit chases, habitat, edit ledger)
  expect chases[0].is_over() and (chases[0].petal.snout() - lie).length() < 0.1
  expect ledger.reserve(0) == 1200 - cost and cost < 200
}

test "it ignores a far midge, a mayfly that's getting away, and one behind a stone" {
  stone = obstacles.Obstacle { id: 0, kind: :stone, at: vec2(300, 32), radius: 20 }
  (species, at, habitat) = each(
    (Species.midge, vec2(270, 60), Habitat([])),
    (Species.mayfly, vec2(370, 0), Habitat([])),
    (Species.mayfly, vec2(285, 66), Habitat([stone])),
  )
  var ledger = ledger_with(species, at)
  expect chase_from(lie, 0, habitat, edit ledger) is none
  expect ledger.reserve(0) == 1000
}

test "when two trout go for one insect, both pay and only one eats" {
  var habitat = Habitat([]), ledger = ledger_with(:mayfly, vec2(270, 42))
  var chases = [
    chase_from(lie, 0, habitat, edit ledger) else panic("no chase"),
    chase_from(vec2(300, 90), 1, habitat, edit ledger) else panic("no chase"),
  ]
  play_out(edit chases, habitat, edit ledger)
  expect chases.count(chase => chase.petal.is_catch) == 1
  expect ledger.in_trout() == 2340 - chases.sum(chase => chase.dart.cost)
}

test "a trout takes an insect that has wriggled 7 cm aside, and misses one that's 8 cm away" {
  (aside, is_caught) = each((F32(7.4), true), (F32(7.6), false))
  way = each(vec2(1, 0), vec2(-1, 0), vec2(0, 1), vec2(0.6, -0.8))
  var ledger = ledger_with(:sedge, vec2(260, 40))
  var chase = chase_from(lie, 0, Habitat([]), edit ledger) else panic("no chase")
  ledger.move_insect(0, chase.petal.tip + way * aside)
  for _ in 0..150 { _ = chase.advance(edit ledger, 1.0 / 60.0) }
  expect chase.is_over() and chase.petal.is_catch == is_caught
  expect ledger.drift.insects.has(0) != is_caught
  expect ledger.reserve(0) == 1000 - chase.dart.cost + if is_caught { 200 } else { 0 }
}

test "a dart's cost is booked as darting" {
  var ledger = ledger_with(:sedge, vec2(260, 40))
  chase = chase_from(lie, 0, Habitat([]), edit ledger) else panic("no chase")
  expect (ledger.swimming, ledger.darting, ledger.growing) == (0, chase.dart.cost, 0)
}
