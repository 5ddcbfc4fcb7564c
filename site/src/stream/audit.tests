// Checks one step of the whole stream against the rules. It goes by what a watcher would see before
// and after, with figures of its own, and so covers the code that feeds the proved rules.
import shading { Vec2 }
import ../rules/drift { Insect }
import ../rules/ledger { Ledger }
import ../rules/rod { Rod }
import ./channel
import ./day
import ./foraging { Chase }
import ./obstacles
import ./petals { Petal }
import ./stream { Stream }
import ./trout { Trout, Visit }

// What has happened so far, so that a test can tell that the checks had something to look at.
pub data Tally {
  darts: Int = 0,
  meals: Int = 0,
  evictions: Int = 0,
  arrivals: Int = 0,
  departures: Int = 0,
  takes: Int = 0,
  returns: Int = 0,
}

data Before { trout: Map<Int, Trout>, ledger: Ledger, homes: Map<Int, Int>, rod: Rod }

pub fn step_and_audit(edit stream: Stream, edit tally: Tally) {
  before = Before {
    trout: Map.of(stream.trout, one => (one.id, one)),
    ledger: stream.ledger,
    homes: stream.habitat.tenancy.homes,
    rod: stream.rod,
  }

  stream.step()
  audit_drift(before, stream)
  audit_darts(before, stream, edit tally)
  audit_lies(before, stream, edit tally)
  audit_energy(before, stream, edit tally)
  audit_rod(before, stream, edit tally)
  audit_returns(before, stream, edit tally)
}

// The chase that this trout began in this step.
fn new_chase(before: Before, one: Trout) -> Chase? {
  :chasing(chase) = one.activity else return none
  if before.trout.get(one.id)?.activity is some(:chasing(_)) { none } else { chase }
}

// The serial of the insect that this trout ate in this step.
fn meal_of(before: Before, one: Trout) -> Int? {
  was = try before.trout.get(one.id)
  if one.meals == was.meals { return none }
  :chasing(chase) = was.activity else panic("a meal with no chase")
  :insect(serial) = chase.dart.chance.prey else panic("a meal of feathers")
  serial
}

// What a dart is for, or what that seems to be, unless it has gone.
fn prey_of(chase: Chase, stream: Stream) -> Insect? {
  match chase.dart.chance.prey {
    :insect(serial) => stream.ledger.drift.insects.get(serial)
    :fly(cast) => {
      fly = try stream.rod.fly()
      if fly.cast == cast { Insect { species: fly.pattern.imitates, at: fly.at } } else { none }
    }
  }
}

// Where the current alone would have taken an insect in this step.
fn carried(at: Vec2, stream: Stream) -> Vec2 { at + stream.habitat.current.velocity(at) / 60 }

// Insects come in at the top, go with the current, and leave at the bottom or in a trout's mouth.
fn audit_drift(before: Before, stream: Stream) {
  (was, now) = (before.ledger.drift, stream.ledger.drift)
  for serial, insect in now.insects {
    earlier = was.insects.get(serial) else {
      expect serial >= was.next_serial and insect.at.x < -75
      continue
    }

    // It can wriggle at 9 cm/s, and is kept 12 cm from the banks.
    astray = insect.at - carried(earlier.at, stream)
    expect insect.species == earlier.species and astray.x.abs() < 0.16
    expect astray.y.abs() < 0.16 or channel.to_bank(insect.at).is_near(12, 0.01)
  }

  var eaten = 0, washed_away = 0
  for serial, insect in was.insects {
    if now.insects.has(serial) { continue }
    last_seen = carried(insect.at, stream)
    eaters = stream.trout.filter(one => meal_of(before, one) == serial)
    if eaters.is_empty() {
      expect last_seen.x > 835
      washed_away += insect.species.worth
    } else {
      expect eaters.size == 1 and (eaters[0].at() - last_seen).length() < 7.7
      eaten += insect.species.worth
    }
  }

  expect (now.eaten - was.eaten, now.washed_away - was.washed_away) == (eaten, washed_away)
}

// A dart starts from the trout's lie, for an insect that's in sight, and the trout swims it.
fn audit_darts(before: Before, stream: Stream, edit tally: Tally) {
  for one in stream.trout {
    expect one.body.spine.all(joint => joint.is_finite()) and channel.to_bank(one.at()) > 0
    if meal_of(before, one) is some(serial) {
      expect before.ledger.drift.insects.has(serial) and not stream.ledger.drift.insects.has(serial)
      tally.meals += 1
    }

    if before.trout.get(one.id)?.activity is some(:chasing(earlier)) { audit_pace(earlier, one) }
    :chasing(chase) = one.activity else continue
    expect chase.petal.trout == one.id and chase.petal.length() <= F32(40 + one.length)
    expect (one.at() - chase.petal.snout()).length() < 0.01
    prey = prey_of(chase, stream)
    if prey is some(insect) { expect insect.species.worth > chase.dart.cost }
    if new_chase(before, one) is none { continue }
    tally.darts += 1
    home = stream.habitat.home_of(one.id) else panic("a dart from nowhere")
    expect (chase.petal.root - home.at).length() < 6
    expect chase.petal.length() * 1000 <= F32((50 + 2 * one.length) * chase.dart.chance.millis)
    if prey is some(insect) { expect (insect.at - one.at()).length() < 130 }
    audit_way(chase.petal, stream)
  }
}

// The whole way out and back is in open water as the trout sets out.
fn audit_way(petal: Petal, stream: Stream) {
  for k in 0..=200 {
    snout = Petal { ..petal, progress: F32(k) / 100 }.snout()
    expect obstacles.clearance(stream.habitat.obstacles, snout) > 0
  }
}

// A dart that has been paid for goes out at the pace that was foreseen, and only ends at its root.
fn audit_pace(earlier: Chase, one: Trout) {
  :chasing(chase) = one.activity else {
    expect earlier.petal.progress > 1.9 and (one.at() - earlier.petal.root).length() < 0.01
    return
  }

  expect chase.dart == earlier.dart and chase.petal.tip == earlier.petal.tip
  if chase.petal.progress >= 1 { return }
  millis = (chase.petal.progress - earlier.petal.progress) * F32(chase.dart.chance.millis)
  expect millis.is_near(1000.0 / 60.0, 0.01)
}

// The swim to a lie that it's on, whether to sample that or to take it back.
fn visit_of(one: Trout) -> Visit? {
  if one.activity is :visiting(visit) | :going_back(visit) { visit } else { none }
}

// Lies don't overlap, and one only changes hands when a trout has swum over to it.
fn audit_lies(before: Before, stream: Stream, edit tally: Tally) {
  (lies, tenancy) = (stream.habitat.lies, stream.habitat.tenancy)
  expect lies.map(lie => (lie.id, lie.at.x, lie.at.y))
    == tenancy.lies.map((id, spot) => (id, F32(spot.x), F32(spot.y)))
  settled = stream.trout.filter(one => one.is_home(stream.habitat))
  expect settled.all(one => settled.count(other => (other.at() - one.at()).length() < 70) == 1)

  for id, lie in tenancy.homes {
    expect stream.trout.any(one => one.id == id and one.activity is not :leaving(_))
    if before.homes.get(id) == lie { continue }
    visit = visit_of(before.trout[id]) else panic("a lie was taken from afar")
    expect visit.lie == lie and visit.watched > 0.9
    expect stream.habitat.lie(lie) is some(won) and (won.at - before.trout[id].at()).length() < 30
  }

  for one in stream.trout {
    was = before.trout.get(one.id) else continue
    if visit_of(one) is some(visit) and visit_of(was) is some(earlier) {
      if visit.watched > earlier.watched {
        expect stream.habitat.lie(visit.lie) is some(lie) and (lie.at - one.at()).length() < 30
      }
    }

    // A trout that hasn't moved or left keeps its lie, unless that's gone or a longer one came.
    lie = before.homes.get(one.id) else continue
    if tenancy.homes.has(one.id) or not tenancy.lies.has(lie) { continue }
    if one.activity is :leaving(:hungry | :spawning) { continue }

    // It may have moved to the lie that it was visiting, and lost that one at once.
    lost = [lie, visit_of(was)?.lie else lie]
    expect before.trout.any(
      (_, rival) => rival.length > was.length
        and before.ledger.reserve(rival.id) > 0
        and visit_of(rival)?.lie is some(sought)
        and lost.has(sought)
    )
    tally.evictions += 1
  }
}

// Each trout's energy changes by its own meal, dart, growth and swimming, and the accounts agree.
fn audit_energy(before: Before, stream: Stream, edit tally: Tally) {
  (was, now) = (before.ledger, stream.ledger)
  expect now.reserves.keys().sorted() == stream.trout.map(one => one.id)
  var brought = 0, darting = 0, fighting = 0, growing = 0, swimming = 0
  for one in stream.trout {
    earlier = before.trout.get(one.id)
    if earlier?.activity is some(:hooked(_)) {
      fighting += audit_captive(before, one, now)
      continue
    }

    arriving = if earlier is none { one.length * 40 } else { 0 }
    meal = meal_of(before, one).map(serial => Int(was.drift.insects[serial].species.worth)) else 0
    dart = new_chase(before, one)?.dart.cost else 0
    growth = (one.length - (earlier?.length else one.length)) * 900
    swum = was.reserve(one.id) + arriving + meal - dart - growth - now.reserve(one.id)

    // For a trout of 42 cm, still water costs 4 a second, and water at 150 cm/s costs 367.
    size = (F32(one.length) / 42).powi(2)
    rate = (F32(swum) + one.owed - (earlier?.owed else 0)) * 60 / size
    expect swum >= 0 and 0 <= one.owed < 1 and rate < 367
    expect rate > 3.99 or now.reserve(one.id) == 0

    // Five times a second, those that have nothing are sent off, unless they're in mid-dart.
    if stream.steps % 12 == 0 and was.reserve(one.id) + arriving == 0 {
      expect one.activity is :leaving(_) or earlier?.activity is some(:chasing(_))
    }

    brought += arriving
    darting += dart
    growing += growth
    swimming += swum
    if earlier is none { tally.arrivals += 1 }
  }

  gone = before.trout.values().filter(one => not now.reserves.has(one.id))
  for one in gone { audit_exit(one) }
  expect now.carried_off - was.carried_off == gone.sum(one => was.reserve(one.id))
  expect (now.brought - was.brought, now.swimming - was.swimming) == (brought, swimming)
  expect (now.darting - was.darting, now.growing - was.growing) == (darting, growing)
  expect (now.fighting - was.fighting, now.kept) == (fighting, was.kept)
  tally.departures += gone.size
}

// A trout on the line pays its length each second and nothing else, and one in the net pays
// nothing. Returns what it paid.
fn audit_captive(before: Before, one: Trout, now: Ledger) -> Int {
  (was, had) = (before.trout[one.id], before.ledger.reserve(one.id))
  expect (one.length, one.meals, one.owed) == (was.length, was.meals, was.owed)
  is_released = before.rod.stage is :netted(_, _) and one.going_back_to() is not none
  expect one.activity is :hooked(_) | :resting or is_released
  due = if before.rod.stage is :playing(_, fight) {
    one.length * (fight.steps + 1) / 60 - one.length * fight.steps / 60
  } else {
    0
  }

  expect now.reserve(one.id) == max(had - due, 0)
  had - now.reserve(one.id)
}

// The fly goes to a trout that was fooled by it and swam to it. Just the one on the rod is hooked,
// and that one has no lie.
fn audit_rod(before: Before, stream: Stream, edit tally: Tally) {
  hooked = stream.trout.filter(one => one.activity is :hooked(_))
  expect hooked.size <= 1 and hooked.first()?.id == stream.rod.captive()
  for one in hooked {
    expect before.rod.captive() == one.id and not stream.habitat.tenancy.homes.has(one.id)
    audit_struggle(before.trout[one.id], one, stream)
  }

  for one in stream.trout {
    if new_chase(before, one)?.dart.chance.prey is not some(:fly(_)) { continue }
    fly = before.rod.fly() else panic("a dart for no fly")
    expect not fly.startled.has(one.id) and not one.hooked_by.has(fly.pattern)
    expect one.length < 45 or fly.pattern.name == day.hour_at(stream.time()).hatch.name
  }

  taker = stream.trout.first_where(one => one.id == stream.rod.trout()) else return
  if before.rod.trout() == taker.id { return }
  fly = before.rod.fly() else panic("a take with no fly")
  expect before.trout[taker.id].activity is :chasing(chase)
    and chase.dart.chance.prey == :fly(fly.cast)
  expect (taker.at() - channel.off_the_bank(carried(fly.at, stream), 12)).length() < 7.7
  tally.takes += 1
}

// A trout only goes back from the net. It keeps on until it's beside that lie, the lie has gone or
// it has nothing left. It forgets no pattern, and where it darted from only changes with a dart.
fn audit_returns(before: Before, stream: Stream, edit tally: Tally) {
  for one in stream.trout {
    was = before.trout.get(one.id) else continue
    home = stream.habitat.home_of(one.id)
    expect one.hooked_by == was.hooked_by
    expect one.darted_from == if new_chase(before, one) is none { was.darted_from } else { home }
    sought = was.going_back_to() else {
      expect one.going_back_to() is none or before.rod.stage is :netted(id, _) and id == one.id
      continue
    }

    expect (one.at() - was.at()).length() < 5 and one.meals == was.meals
    if one.going_back_to() == sought or before.ledger.reserve(one.id) == 0 { continue }
    lie = stream.habitat.lie(sought) else continue
    expect (lie.at - was.at()).length() < 30
    if home is none {
      // The rival that it yielded to may have come in this step, or moved on in it.
      expect stream.trout.any(
        rival => rival.length >= one.length
          and (stream.habitat.tenancy.homes.get(rival.id) == sought
            or before.homes.get(rival.id) == sought)
      )
    } else {
      expect home?.id == sought and one.next_trip == was.age + 30
      tally.returns += 1
    }
  }
}

fn is_in_the_open(at: Vec2, stream: Stream) -> Bool {
  obstacles.clearance(stream.habitat.obstacles, at) > 0 and 0 < at.x < 800
}

// It never jumps. After a second to get there, all of it is in view and clear of the stones.
fn audit_struggle(was: Trout, one: Trout, stream: Stream) {
  expect (one.at() - was.at()).length() < 5
  if stream.rod.stage is :playing(_, fight) and fight.steps < 60 { return }
  expect one.body.spine.all(joint => is_in_the_open(joint, stream))
  if stream.rod.stage is :netted(_, _) and one.activity is :hooked(struggle) {
    expect (one.at() - struggle.pool.berth).length() < 10
  }
}

// A trout goes the way that the news said, until all of it is out of even the widest view.
fn audit_exit(one: Trout) {
  :leaving(farewell) = one.activity else panic("a trout vanished")
  expect one.body.spine.all(joint => if farewell == :spawning {
    joint.x < -40
  } else {
    joint.x > 840
  })
}
