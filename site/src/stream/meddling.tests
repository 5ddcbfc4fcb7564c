// Meddles with the stream and fishes it, at random and by plan, and audits every step.
import shading { vec2 }
import ../rules/patterns { Pattern }
import ./audit { Tally, step_and_audit }
import ./obstacles { dam }
import ./stream {
  Stream, get_a_take, place_from_bytes, steps_a_second, stock_like_opening, stocked,
}

type Meddling =
  | drop(obstacles.Kind, u8, i8)
  | move(u8, u8, i8)
  | lift(u8)
  | flies(u8, i8)
  | river(u8)

fn meddle(edit stream: Stream, meddling: Meddling) {
  match meddling {
    :drop(kind, x, y) => _ = stream.habitat.drop_obstacle(kind, place_from_bytes(x, y))
    :move(id, x, y) => stream.habitat.move_obstacle(id % 8, place_from_bytes(x, y))
    :lift(id) => stream.habitat.remove_obstacle(id % 8)
    :flies(x, y) => stream.scatter(place_from_bytes(x, y), 7)
    :river(level) => stream.habitat.set_level(0.6 + F32(level % 10) / 10)
  }
}

fn audit_meddling(seed: u8, meddlings: [Meddling]) {
  var stream = Stream(obstacles.opening(), seed: seed), tally = Tally {}
  stock_like_opening(edit stream)
  for meddling in meddlings {
    meddle(edit stream, meddling)

    // The page may have the lies found again before the stream gets around to it.
    if seed % 2 == 0 { stream.habitat.survey() }
    for _ in 0..200 { step_and_audit(edit stream, edit tally) }
  }
}

test "the rules hold in the water, however it's meddled with" (seed: u8, meddlings: [Meddling; 5]) {
  set_time_limit(8m)
  audit_meddling(seed, meddlings)
}

test "the rules hold when a trout takes a lie and loses it in the same step" {
  audit_meddling(1, [:move(0, 0, 0), :drop(:boot, 0, -65), :drop(:stone, 0, 0), :lift(0)])
}

test "the rules hold when a stone has just been dropped on a trout's snout" {
  audit_meddling(29, [:move(37, 0, 0), :lift(116), :drop(:stone, 107, 67)])
}

// The generated runs are too short for a trout to starve, spawn or arrive.
test "the rules hold through a quarter of an hour of upsets, and most darts end in a meal" {
  set_time_limit(8m)
  var stream = Stream.opening(), tally = Tally {}
  upsets = [
    Meddling.flies(60, 20), :move(0, 150, -20), :river(9), :drop(:boot, 50, 30), :river(0),
    :lift(3), :river(4), :lift(0), :flies(100, -80), :drop(:stone, 200, 60),
  ]
  for upset in upsets {
    meddle(edit stream, upset)
    for _ in 0..90 * steps_a_second { step_and_audit(edit stream, edit tally) }
  }

  expect tally.darts > 1000 and tally.meals * 4 > tally.darts * 3 and tally.meals < tally.darts
  expect tally.evictions > 10 and tally.arrivals > 10 and tally.departures > 10
  expect stream.ledger.growing > 0 and stream.ledger.carried_off > 0
}

// How an angler plays a trout.
type Style = well | by_force | not_at_all | erratically

// `patience` is how many steps pass before the strike, and before the net is emptied.
data Outing {
  meddling: Meddling,
  pattern: Pattern,
  mark: u8,
  style: Style,
  patience: u8,
  keeps: Bool,
}

fn holds(style: Style, is_running: Bool, steps: Int) -> Bool {
  match style {
    :well => not is_running
    :by_force => true
    :not_at_all => false
    :erratically => steps % 70 < 30
  }
}

// Casts above one of the trout a few times, and sees any take through to its end.
fn fish(edit stream: Stream, outing: Outing, edit tally: Tally) {
  for steps in 0..600 {
    if stream.rod.trout() is not none or stream.trout.is_empty() { break }
    if steps % 120 == 0 {
      mark = stream.trout[outing.mark % stream.trout.size].at()
      stream.cast(outing.pattern, mark + vec2(-70, F32(40).copysign(-mark.y)))
    }

    step_and_audit(edit stream, edit tally)
  }

  while stream.rod.trout() is not none {
    match copy stream.rod.stage {
      :taken(_, _, waited) if waited >= outing.patience % 100 => stream.strike()
      :playing(_, fight) => stream.hold_line(holds(outing.style, fight.is_running, fight.steps))
      :netted(_, waited) if waited >= outing.patience => if outing.keeps {
        stream.keep()
      } else {
        stream.release()
      }
      else => {}
    }

    step_and_audit(edit stream, edit tally)
  }
}

fn audit_outings(edit stream: Stream, outings: [Outing]) -> Tally {
  var tally = Tally {}
  stock_like_opening(edit stream)
  for outing in outings {
    meddle(edit stream, outing.meddling)
    fish(edit stream, outing, edit tally)
  }

  tally
}

test "the rules hold however it's fished" (seed: u8, outings: [Outing; 2]) {
  set_time_limit(8m)
  var stream = Stream(obstacles.opening(), seed: seed)
  _ = audit_outings(edit stream, outings)
}

test "the rules hold through a long day's fishing, in open water and among dams" {
  set_time_limit(8m)
  var stream =
    Stream(each(obstacles.opening(), dam(300, 5) + dam(560, 6), dam(130, 6) + dam(700, 6)))
  outings = List.filled_by(60, k => Outing {
    meddling: :river(u8(2 + k % 4)),
    pattern: Pattern.all[1 + k % 3],
    mark: u8(k),
    style: Style.all[max(k % 7 - 3, 0)],
    patience: u8(k * 37 % 256),
    keeps: k % 5 == 0,
  })

  tally = audit_outings(edit stream, outings)
  expect tally.takes > 30 and tally.returns > 2
  expect stream.traces.landings.size > 15 and stream.ledger.kept > 0
}

test "a trout that's hooked under a stone, which has just been dropped, gets clear and is landed" {
  var stream = stocked([each(30, 60)]), tally = Tally {}
  get_a_take(edit stream, :olive)
  for offset in [vec2(0, 0), vec2(each(-30, 30), each(-30, 0, 30))] {
    _ = stream.habitat.drop_obstacle(:boot, stream.trout[0].at() + offset)
  }

  stream.strike()
  while stream.rod.stage is :playing(_, fight) {
    stream.hold_line(not fight.is_running)
    step_and_audit(edit stream, edit tally)
  }

  expect stream.rod.stage is :netted(0, _)
}

// These figures are from before a released trout went back to its lie.
test "until a trout is released, a stream that's fished runs as it always has" {
  set_time_limit(8m)
  var stream = Stream(obstacles.opening())
  outings = List.filled_by(24, k => Outing {
    meddling: :river(u8(2 + k % 4)),
    pattern: Pattern.all[1 + k % 3],
    mark: u8(k),
    style: Style.all[k % 4],
    patience: u8(k * 37 % 256),
    keeps: true,
  })

  takes = audit_outings(edit stream, outings).takes
  ledger = stream.ledger
  expect (takes, stream.steps, ledger.drift.eaten, ledger.in_trout())
    == (17, 23_099, 148_760, 17_487)
  expect (ledger.swimming, ledger.darting, ledger.fighting, ledger.kept)
    == (36_017, 74_457, 8108, 5711)
}

// These figures are from when going back was a kind of visit.
test "a stream whose trout are released runs as it always has" {
  set_time_limit(8m)
  var stream = Stream(obstacles.opening())
  outings = List.filled_by(40, k => Outing {
    meddling: :river(u8(2 + k % 4)),
    pattern: Pattern.all[1 + k % 3],
    mark: u8(k),
    style: :well,
    patience: u8(k * 37 % 256),
    keeps: false,
  })

  tally = audit_outings(edit stream, outings)
  ledger = stream.ledger
  expect (tally.takes, tally.returns, tally.evictions, stream.steps) == (24, 21, 36, 35_551)
  expect (ledger.drift.eaten, ledger.in_trout()) == (241_720, 16_373)
  expect (ledger.swimming, ledger.darting, ledger.fighting) == (67_614, 120_429, 13_897)
}
