// What a trout does once it's free of the angler.
import shading { Vec2, vec2 }
import ../rules/darts { Length }
import ../rules/fight { Escape }
import ./audit { Tally, step_and_audit }
import ./obstacles
import ./stream {
  Stream, alter, bank_lie, boot_lie, keep_at_home, land, landed_from, put_in, run_steps, taken_from,
  tempt,
}
import ./traces { News }

// Lets it swim until it has stopped going back, and returns how many seconds that took.
fn swim_back(edit stream: Stream) -> F64 {
  expect stream.trout[0].going_back_to() is not none
  start = stream.time()
  var tally = Tally {}
  while stream.trout[0].going_back_to() is not none {
    before = stream.trout[0].at()
    step_and_audit(edit stream, edit tally)
    expect (stream.trout[0].at() - before).length() < 2 and stream.time() - start < 120
  }

  stream.time() - start
}

fn home_of(stream: Stream, trout: Int) -> Vec2? { stream.habitat.home_of(trout)?.at }

fn news_since_release(stream: Stream) -> List<News> {
  news = stream.traces.news
  news[(news.find_last_where(item => item == :released(0)) else panic("no release")) + 1..]
}

test "a released trout swims back to its lie behind the boot, by the button or after 20 seconds" {
  var stream = landed_from(boot_lie)
  if each(true, false) { stream.release() } else { run_steps(edit stream, 1200) }
  expect 1 < swim_back(edit stream) < 20 and home_of(stream, 0) == boot_lie
  expect stream.trout[0].is_home(stream.habitat)
  expect news_since_release(stream) == [:returned(0, :behind_boot)]
  expect stream.traces.landings.map(landing => landing.fate) == [:released]
}

test "a released trout passes better lies for its own, and stays 30 seconds before it moves" {
  var stream = landed_from(bank_lie)
  stream.release()
  expect swim_back(edit stream) < 20 and home_of(stream, 0) == bank_lie
  meals = stream.trout[0].meals
  for _ in 0..30 * 60 - 1 {
    stream.step()
    expect stream.trout[0].activity is :resting | :chasing(_)
  }

  expect stream.trout[0].meals > meals and news_since_release(stream) == [:returned(0, :by_bank)]
  stream.run_for(10)
  expect news_since_release(stream) == [:returned(0, :by_bank), :settled(0, :behind_boot)]
}

test "a released trout pays for the swim, is still wary, and goes back if it's caught again" {
  var stream = landed_from(boot_lie)
  swimming = stream.ledger.swimming
  stream.release()
  _ = swim_back(edit stream)
  expect stream.ledger.swimming > swimming
  expect stream.ledger.reserve(0) == 520 - (stream.ledger.swimming - swimming)
  stream.cast(:olive, vec2(200, 52))
  expect stream.rod.fly() is some(fly) and stream.trout[0].refusal(fly, :olive) == :hooked_before

  stream.withdraw()
  stream.run_for(25)
  tempt(edit stream, :sedge)
  stream.strike()
  land(edit stream)
  stream.release()
  expect swim_back(edit stream) < 20 and home_of(stream, 0) == boot_lie
  expect news_since_release(stream) == [:returned(0, :behind_boot)]
  expect stream.trout[0].hooked_by == [:olive, :sedge]
}

test "a trout that breaks the line or throws the hook settles wherever it likes" {
  var stream = taken_from(bank_lie)
  (is_held, escape) = each((true, Escape.broke_line), (false, Escape.threw_hook))
  stream.strike()
  stream.hold_line(is_held)
  while stream.rod.captive() is not none { stream.step() }
  while home_of(stream, 0) is none {
    expect stream.trout[0].going_back_to() is none
    stream.step()
  }

  expect stream.traces.news is [:hooked(0, _), :escaped(0, how), :settled(0, _)] and how == escape
  expect home_of(stream, 0) != bank_lie
}

test "a released trout that has nothing left, or runs out on the way, goes hungry instead" {
  reserve = each(0, 1, 20)
  var stream = landed_from(bank_lie, reserve: reserve)
  if each(true, false) { stream.release() } else { run_steps(edit stream, 1200) }
  expect (stream.trout[0].going_back_to() is none) == (reserve == 0)
  stream.run_for(20)
  expect news_since_release(stream) == [:left(0, :hungry)] and stream.trout.is_empty()
}

test "a released trout gets back to any of the opening's lies, without going under a stone" {
  set_time_limit(4m)
  for lie in Stream(obstacles.opening()).habitat.lies {
    var stream = landed_from(lie.at)
    stream.release()
    var watched = copy stream
    expect swim_back(edit stream) < 20 and home_of(stream, 0) == lie.at
    while watched.steps < stream.steps {
      watched.step()
      expect obstacles.clearance(watched.habitat.obstacles, watched.trout[0].at()) > 0
    }
  }
}

// Another trout takes the lie behind the boot, and stays there.
fn move_in(edit stream: Stream, length: Length) {
  put_in(edit stream, length, boot_lie)
  keep_at_home(edit stream, 1)
}

test "a released trout turns out a shorter one that has moved in" {
  var stream = landed_from(boot_lie)
  move_in(edit stream, 39)
  stream.release()
  expect swim_back(edit stream) < 20 and home_of(stream, 0) == boot_lie
  expect news_since_release(stream) == [:ousted(0, 1, :behind_boot), :returned(0, :behind_boot)]
}

test "a released trout sizes up a holder that's as long or longer, and then settles elsewhere" {
  var stream = landed_from(boot_lie)
  move_in(edit stream, each(40, 60))
  stream.release()
  expect swim_back(edit stream) < 20 and home_of(stream, 1) == boot_lie
  stream.run_for(10)
  expect news_since_release(stream) is [:yielded(0, 1, :behind_boot), :settled(0, _)]
}

test "a released trout goes back to its lie, though it was turned out before the strike" {
  var stream = taken_from(bank_lie)
  stream.habitat.tenancy.vacate(0)
  stream.strike()
  land(edit stream)
  stream.release()
  expect swim_back(edit stream) < 20 and home_of(stream, 0) == bank_lie
}

test "a released trout that's turned out once it's back looks for another lie at once" {
  var stream = landed_from(boot_lie)
  stream.release()
  _ = swim_back(edit stream)
  stream.habitat.tenancy.vacate(0)
  move_in(edit stream, 60)
  stream.run_for(10)
  expect news_since_release(stream) is [:returned(0, _), :settled(0, _)]
}

test "a released trout follows its lie if the boot is nudged along while it's on the way" {
  var stream = landed_from(boot_lie)
  stream.release()
  for x in [F32(255), 275, 295] {
    stream.habitat.move_obstacle(0, vec2(x, 8))
    run_steps(edit stream, 12)
  }

  expect swim_back(edit stream) < 20
    and stream.habitat.home_of(0) is some(home)
    and home.id == 0
    and (home.at - boot_lie).length() > 38
  expect news_since_release(stream) == [:returned(0, :behind_boot)]
}

test "a released trout looks elsewhere if a spate takes its lie, in the net or on the way" {
  var stream = landed_from(bank_lie)
  if each(true, false) { stream.release() }
  stream.habitat.set_level(1.5)
  stream.run_for(1)
  stream.release()
  stream.run_for(10)
  expect news_since_release(stream) is [:settled(0, _)]
}

test "a trout goes back to a lie that a spate took, if the river drops before it's released" {
  var stream = landed_from(bank_lie)
  for level in [F32(1.5), 1] {
    stream.habitat.set_level(level)
    stream.run_for(1)
    expect stream.habitat.lies.any(lie => lie.at == bank_lie) == (level == 1)
  }

  stream.release()
  expect swim_back(edit stream) < 20 and home_of(stream, 0) == bank_lie
}

test "a trout whose season ended while it was hooked goes back before it leaves to spawn" {
  var stream = landed_from(boot_lie)
  alter(edit stream, 0, (edit trout) => trout.age = 800)
  stream.release()
  stream.run_for(10)
  expect news_since_release(stream) == [:returned(0, :behind_boot), :left(0, :spawning)]
}

test "a released trout doesn't give up after 20 seconds on the way, as a visitor would" {
  var stream = landed_from(bank_lie)
  stream.release()
  alter(edit stream, 0, (edit trout) => if edit trout.activity is :going_back(visit) {
    visit.traveled = 25
  })

  expect swim_back(edit stream) < 20 and home_of(stream, 0) == bank_lie
}
