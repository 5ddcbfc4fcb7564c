import shading { vec2 }

test "flies that nobody eats are carried out of the stream" {
  var stream = Stream(obstacles.opening())
  stream.scatter(vec2(60, 20), 7)
  stream.run_for(2)
  flies = stream.ledger.drift.insects.filter((_, insect) => insect.species == :bluebottle)
  expect flies.size == 7 and flies.all((_, fly) => fly.at.x > 110)

  stream.run_for(60)
  expect not stream.ledger.drift.insects.any((_, insect) => insect.species == :bluebottle)
}

test "the water only holds so many flies" {
  var stream = Stream([])
  for _ in 0..100 { stream.scatter(vec2(300, 0), 7) }
  expect stream.ledger.drift.insects.size == 400 and stream.traces.rings.size == 400
}

test "holding a lie costs energy, and far more by the bank than behind the boot" {
  var stream = stocked([42, 42, 42])
  stream.run_for(2)
  spent = List.filled_by(3, id => 42 * 40 - stream.ledger.reserve(id))
  expect 8 <= spent[0] <= 9 and spent[2] > 30
  expect stream.ledger.swimming == spent.sum()
}

// A trout that grows takes fewer midges, which would blur a count of its meals.
fn run_without_growth(edit stream: Stream, seconds: Int) {
  for _ in 0..seconds {
    stream.run_for(1)
    for one in stream.trout {
      stream.ledger.spend(one.id, max(stream.ledger.reserve(one.id) - 1500, 0), :swimming)
    }
  }
}

test "a trout upstream takes its share first" {
  var shared = stocked([42, 42])

  // Both keep to their lies, and in the second stream the one upstream is taken away.
  for trout in [0, 1] { keep_at_home(edit shared, trout) }
  var alone = copy shared
  _ = alone.trout.remove(0)
  run_without_growth(edit shared, 240)
  run_without_growth(edit alone, 240)
  expect shared.habitat.lies[0].at.x < shared.habitat.lies[1].at.x
  expect shared.trout[1].meals * 10 < alone.trout[0].meals * 8
}

test "a well fed trout grows, and pays for it" {
  var stream = stocked([35])
  stream.run_for(120)
  expect stream.trout[0].length > 35
  expect stream.ledger.growing == (stream.trout[0].length - 35) * 900
}

test "a trout with nothing left gives up its lie, and drops out of the stream" {
  var stream = stocked([40])
  leave_with(edit stream, 0, 0)
  stream.run_for(15)
  expect stream.traces.news == [:left(0, :hungry)]
  expect stream.trout.is_empty() and stream.ledger.reserves.is_empty()
  expect stream.habitat.tenancy.homes.is_empty()
}

test "a trout that runs out on a trip leaves at once, and turns nobody out" {
  var stream = stocked([44, 34, 56])
  while stream.trout[2].activity is not :visiting(_) { stream.step() }
  leave_with(edit stream, 2, 0)
  stream.run_for(1)
  is_leaving = stream.trout[2].activity is :leaving(:hungry)
  stream.run_for(10)
  expect not stream.traces.news.any(news => news is :ousted(2, _, _))
  expect is_leaving
}

test "left alone for half an hour, the stream stays full and keeps changing" {
  set_time_limit(4m)
  var stream = Stream.opening()
  for _ in 0..180 {
    stream.run_for(10)
    expect 6 <= stream.trout.size <= 12
    expect Set.of(stream.trout.map(one => one.id % life.badge_count)).size == stream.trout.size
    expect stream.ledger.reserves.keys().sorted() == stream.trout.map(one => one.id)
  }

  expect stream.trout.all(one => one.id >= opening_lengths.size)
}

// These figures are from before there was a rod. Any other use of the dice would change them.
test "until someone casts, the stream runs as it always has" {
  set_time_limit(4m)
  var stream = Stream.opening()
  stream.run_for(300)
  ledger = stream.ledger
  expect (ledger.drift.arrived, ledger.drift.eaten, ledger.in_trout()) == (167_820, 150_400, 17_718)
  expect (ledger.swimming, ledger.darting, ledger.growing) == (47_582, 81_180, 30_600)
  expect stream.trout.map(one => one.id) == [0, 1, 2, 3, 4, 5, 6, 7, 11, 22, 23, 25]
}

test "a boot that lands during a pause leaves the trout doing just as if it had landed after" {
  var unpaused = Stream.opening()
  _ = unpaused.habitat.drop_obstacle(:boot, vec2(110, 30))
  var paused = copy unpaused
  paused.let_fall(0.25)
  expect paused.habitat.obstacles.all(one => one.height == 0)
  paused.run_for(20)
  unpaused.run_for(20)
  expect paused.trout == unpaused.trout and paused.ledger.reserves == unpaused.ledger.reserves
}

test "a flower lasts while its trout stays, and wilts when it goes" {
  var kept = stocked([56])
  kept.run_for(30)
  first = copy kept.traces.petals[0]
  var abandoned = copy kept
  abandoned.habitat.move_obstacle(0, vec2(550, 0))
  kept.run_for(16)
  abandoned.run_for(16)
  expect kept.traces.petals[0].tip == first.tip
  expect not abandoned.traces.petals.any(petal => petal.tip == first.tip)
}

test "a spate over a bare bed drives every trout away, and they return when it drops" {
  var stream = Stream.opening()
  for obstacle in obstacles.opening() { stream.habitat.remove_obstacle(obstacle.id) }
  stream.habitat.set_level(1.5)
  stream.run_for(30)
  expect stream.habitat.tenancy.homes.is_empty()

  stream.habitat.set_level(1)
  stream.run_for(90)
  expect stream.habitat.tenancy.homes.size >= 4
}

test "a newcomer that finds no room is seen to drop downstream, as the news says" {
  var stream = Stream([]), farthest = Map<Int, F32>()
  stream.habitat.set_level(1.5)
  stream.welcomes_newcomers = true
  for _ in 0..120 * steps_a_second {
    stream.step()
    for one in stream.trout { farthest[one.id] = one.at().x }
  }

  gone = farthest.filter((id, _) => not stream.ledger.reserves.has(id))
  expect stream.traces.news.any(news => news is :left(_, :crowded_out))
  expect gone.size > 5 and gone.all((_, x) => x > channel.length)
}
