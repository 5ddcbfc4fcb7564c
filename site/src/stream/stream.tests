import shading { vec2 }
import ./audit { Tally, step_and_audit }
import ./pool { dam }

test "flies that nobody eats are carried out of the stream" {
  var stream = Stream(obstacles.opening())
  stream.scatter(vec2(60, 20), 7)
  stream.run_for(2)
  flies = stream.ledger.drift.insects.filter((_, insect) => insect.species == :bluebottle)
  expect flies.size == 7 and flies.all((_, fly) => fly.at.x > 110)

  stream.run_for(60)
  expect not stream.ledger.drift.insects.any((_, insect) => insect.species == :bluebottle)
}

test "the water only holds so many flies" {
  var stream = Stream([])
  for _ in 0..100 { stream.scatter(vec2(300, 0), 7) }
  expect stream.ledger.drift.insects.size == 400 and stream.traces.rings.size == 400
}

test "holding a lie costs energy, and far more by the bank than behind the boot" {
  var stream = stocked([42, 42, 42])
  stream.run_for(2)
  spent = List.filled_by(3, id => 42 * 40 - stream.ledger.reserve(id))
  expect 8 <= spent[0] <= 9 and spent[2] > 30
  expect stream.ledger.swimming == spent.sum()
}

// A trout that grows takes fewer midges, which would blur a count of its meals.
fn run_without_growth(edit stream: Stream, seconds: Int) {
  for _ in 0..seconds {
    stream.run_for(1)
    for one in stream.trout {
      stream.ledger.spend(one.id, max(stream.ledger.reserve(one.id) - 1500, 0), :swimming)
    }
  }
}

test "a trout upstream takes its share first" {
  var shared = stocked([42, 42])

  // Both keep to their lies, and in the second stream the one upstream is taken away.
  for trout in [0, 1] { keep_at_home(edit shared, trout) }
  var alone = copy shared
  _ = alone.trout.remove(0)
  run_without_growth(edit shared, 240)
  run_without_growth(edit alone, 240)
  expect shared.habitat.lies[0].at.x < shared.habitat.lies[1].at.x
  expect shared.trout[1].meals * 10 < alone.trout[0].meals * 8
}

test "a well fed trout grows, and pays for it" {
  var stream = stocked([35])
  stream.run_for(120)
  expect stream.trout[0].length > 35
  expect stream.ledger.growing == (stream.trout[0].length - 35) * 900
}

test "a trout with nothing left gives up its lie, and drops out of the stream" {
  var stream = stocked([40])
  leave_with(edit stream, 0, 0)
  stream.run_for(15)
  expect stream.traces.news == [:left(0, :hungry)]
  expect stream.trout.is_empty() and stream.ledger.reserves.is_empty()
  expect stream.habitat.tenancy.homes.is_empty()
}

test "a trout that runs out on a trip leaves at once, and turns nobody out" {
  var stream = stocked([44, 34, 56])
  while stream.trout[2].activity is not :visiting(_) { stream.step() }
  leave_with(edit stream, 2, 0)
  stream.run_for(1)
  is_leaving = stream.trout[2].activity is :leaving(:hungry)
  stream.run_for(10)
  expect not stream.traces.news.any(news => news is :ousted(2, _, _))
  expect is_leaving
}

test "left alone for half an hour, the stream stays full and keeps changing" {
  set_time_limit(4m)
  var stream = Stream.opening()
  for _ in 0..180 {
    stream.run_for(10)
    expect 6 <= stream.trout.size <= 12
    expect Set.of(stream.trout.map(one => one.id % life.badge_count)).size == stream.trout.size
    expect stream.ledger.reserves.keys().sorted() == stream.trout.map(one => one.id)
  }

  expect stream.trout.all(one => one.id >= opening_lengths.size)
}

// These figures are from before there was a rod. Any other use of the dice would change them.
test "until someone casts, the stream runs as it always has" {
  set_time_limit(4m)
  var stream = Stream.opening()
  stream.run_for(300)
  ledger = stream.ledger
  expect (ledger.drift.arrived, ledger.drift.eaten, ledger.in_trout()) == (167_820, 150_400, 17_718)
  expect (ledger.swimming, ledger.darting, ledger.growing) == (47_582, 81_180, 30_600)
  expect stream.trout.map(one => one.id) == [0, 1, 2, 3, 4, 5, 6, 7, 11, 22, 23, 25]
}

test "a boot that lands during a pause leaves the trout doing just as if it had landed after" {
  var unpaused = Stream.opening()
  _ = unpaused.habitat.drop_obstacle(:boot, vec2(110, 30))
  var paused = copy unpaused
  paused.let_fall(0.25)
  expect paused.habitat.obstacles.all(one => one.height == 0)
  paused.run_for(20)
  unpaused.run_for(20)
  expect paused.trout == unpaused.trout and paused.ledger.reserves == unpaused.ledger.reserves
}

test "a flower lasts while its trout stays, and wilts when it goes" {
  var kept = stocked([56])
  kept.run_for(30)
  first = copy kept.traces.petals[0]
  var abandoned = copy kept
  abandoned.habitat.move_obstacle(0, vec2(550, 0))
  kept.run_for(16)
  abandoned.run_for(16)
  expect kept.traces.petals[0].tip == first.tip
  expect not abandoned.traces.petals.any(petal => petal.tip == first.tip)
}

test "a spate over a bare bed drives every trout away, and they return when it drops" {
  var stream = Stream.opening()
  for obstacle in obstacles.opening() { stream.habitat.remove_obstacle(obstacle.id) }
  stream.habitat.set_level(1.5)
  stream.run_for(30)
  expect stream.habitat.tenancy.homes.is_empty()

  stream.habitat.set_level(1)
  stream.run_for(90)
  expect stream.habitat.tenancy.homes.size >= 4
}

test "a newcomer that finds no room is seen to drop downstream, as the news says" {
  var stream = Stream([]), farthest = Map<Int, F32>()
  stream.habitat.set_level(1.5)
  stream.is_open = true
  for _ in 0..120 * steps_a_second {
    stream.step()
    for one in stream.trout { farthest[one.id] = one.at().x }
  }

  gone = farthest.filter((id, _) => not stream.ledger.reserves.has(id))
  expect stream.traces.news.any(news => news is :left(_, :crowded_out))
  expect gone.size > 5 and gone.all((_, x) => x > channel.length)
}

// Places are scaled up from bytes, and reach beyond the water on every side.
type Meddling =
  | drop(obstacles.Kind, u8, i8)
  | move(u8, u8, i8)
  | lift(u8)
  | flies(u8, i8)
  | river(u8)

fn meddle(edit stream: Stream, meddling: Meddling) {
  match meddling {
    :drop(kind, x, y) => _ = stream.habitat.drop_obstacle(kind, place(x, y))
    :move(id, x, y) => stream.habitat.move_obstacle(id % 8, place(x, y))
    :lift(id) => stream.habitat.remove_obstacle(id % 8)
    :flies(x, y) => stream.scatter(place(x, y), 7)
    :river(level) => stream.habitat.set_level(0.6 + F32(level % 10) / 10)
  }
}

fn place(x: u8, y: i8) -> Vec2 { vec2(F32(x) * 3.5 - 45, F32(y) * 2) }

fn audit_meddling(seed: u8, meddlings: [Meddling]) {
  var stream = Stream(obstacles.opening(), seed: seed), tally = Tally {}
  stream.stock(opening_lengths)
  stream.is_open = true
  for meddling in meddlings {
    meddle(edit stream, meddling)

    // The page may have the lies found again before the stream gets around to it.
    if seed % 2 == 0 { stream.habitat.survey() }
    for _ in 0..200 { step_and_audit(edit stream, edit tally) }
  }
}

test "the rules hold in the water, however it's meddled with" (seed: u8, meddlings: [Meddling; 5]) {
  set_time_limit(8m)
  audit_meddling(seed, meddlings)
}

test "the rules hold when a trout takes a lie and loses it in the same step" {
  audit_meddling(1, [:move(0, 0, 0), :drop(:boot, 0, -65), :drop(:stone, 0, 0), :lift(0)])
}

test "the rules hold when a stone has just been dropped on a trout's snout" {
  audit_meddling(29, [:move(37, 0, 0), :lift(116), :drop(:stone, 107, 67)])
}

// The generated runs are too short for a trout to starve, spawn or arrive.
test "the rules hold through a quarter of an hour of upsets, and most darts end in a meal" {
  set_time_limit(8m)
  var stream = Stream.opening(), tally = Tally {}
  upsets = [
    Meddling.flies(60, 20), :move(0, 150, -20), :river(9), :drop(:boot, 50, 30), :river(0),
    :lift(3), :river(4), :lift(0), :flies(100, -80), :drop(:stone, 200, 60),
  ]
  for upset in upsets {
    meddle(edit stream, upset)
    for _ in 0..90 * steps_a_second { step_and_audit(edit stream, edit tally) }
  }

  expect tally.darts > 1000 and tally.meals * 4 > tally.darts * 3 and tally.meals < tally.darts
  expect tally.evictions > 10 and tally.arrivals > 10 and tally.departures > 10
  expect stream.ledger.growing > 0 and stream.ledger.carried_off > 0
}

// How an angler plays a trout.
type Style = well | by_force | not_at_all | erratically

// `patience` is how many steps pass before the strike, and before the net is emptied.
data Outing {
  meddling: Meddling,
  pattern: Pattern,
  mark: u8,
  style: Style,
  patience: u8,
  keeps: Bool,
}

fn holds(style: Style, is_running: Bool, steps: Int) -> Bool {
  match style {
    :well => not is_running
    :by_force => true
    :not_at_all => false
    :erratically => steps % 70 < 30
  }
}

// Casts above one of the trout a few times, and sees any take through to its end.
fn fish(edit stream: Stream, outing: Outing, edit tally: Tally) {
  for steps in 0..600 {
    if stream.rod.trout() is not none or stream.trout.is_empty() { break }
    if steps % 120 == 0 {
      mark = stream.trout[outing.mark % stream.trout.size].at()
      stream.cast(outing.pattern, mark + vec2(-70, F32(40).copysign(-mark.y)))
    }

    step_and_audit(edit stream, edit tally)
  }

  while stream.rod.trout() is not none {
    match copy stream.rod.stage {
      :taken(_, _, waited) if waited >= outing.patience % 100 => stream.strike()
      :playing(_, fight) => stream.hold_line(holds(outing.style, fight.is_running, fight.steps))
      :netted(_, waited) if waited >= outing.patience => if outing.keeps {
        stream.keep()
      } else {
        stream.release()
      }
      else => {}
    }

    step_and_audit(edit stream, edit tally)
  }
}

fn audit_outings(edit stream: Stream, outings: [Outing]) -> Tally {
  var tally = Tally {}
  stream.stock(opening_lengths)
  stream.is_open = true
  for outing in outings {
    meddle(edit stream, outing.meddling)
    fish(edit stream, outing, edit tally)
  }

  tally
}

test "the rules hold however it's fished" (seed: u8, outings: [Outing; 2]) {
  set_time_limit(8m)
  var stream = Stream(obstacles.opening(), seed: seed)
  _ = audit_outings(edit stream, outings)
}

test "the rules hold through a long day's fishing, in open water and among dams" {
  set_time_limit(8m)
  var stream =
    Stream(each(obstacles.opening(), dam(300, 5) + dam(560, 6), dam(130, 6) + dam(700, 6)))
  outings = List.filled_by(60, k => Outing {
    meddling: :river(u8(2 + k % 4)),
    pattern: Pattern.all[1 + k % 3],
    mark: u8(k),
    style: Style.all[max(k % 7 - 3, 0)],
    patience: u8(k * 37 % 256),
    keeps: k % 5 == 0,
  })

  tally = audit_outings(edit stream, outings)
  expect tally.takes > 30 and tally.returns > 2
  expect stream.traces.landings.size > 15 and stream.ledger.kept > 0
}

test "a trout that's hooked under a stone, which has just been dropped, gets clear and is landed" {
  var stream = stocked([each(30, 60)]), tally = Tally {}
  get_a_take(edit stream, :olive)
  for offset in [vec2(0, 0), vec2(each(-30, 30), each(-30, 0, 30))] {
    _ = stream.habitat.drop_obstacle(:boot, stream.trout[0].at() + offset)
  }

  stream.strike()
  while stream.rod.stage is :playing(_, fight) {
    stream.hold_line(not fight.is_running)
    step_and_audit(edit stream, edit tally)
  }

  expect stream.rod.stage is :netted(0, _)
}

// These figures are from before a released trout went back to its lie.
test "until a trout is released, a stream that's fished runs as it always has" {
  set_time_limit(8m)
  var stream = Stream(obstacles.opening())
  outings = List.filled_by(24, k => Outing {
    meddling: :river(u8(2 + k % 4)),
    pattern: Pattern.all[1 + k % 3],
    mark: u8(k),
    style: Style.all[k % 4],
    patience: u8(k * 37 % 256),
    keeps: true,
  })

  takes = audit_outings(edit stream, outings).takes
  ledger = stream.ledger
  expect (takes, stream.steps, ledger.drift.eaten, ledger.in_trout())
    == (17, 23_099, 148_760, 17_487)
  expect (ledger.swimming, ledger.darting, ledger.fighting, ledger.kept)
    == (36_017, 74_457, 8108, 5711)
}
