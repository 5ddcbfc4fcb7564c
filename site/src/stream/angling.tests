import shading { vec2 }
import ../rules/fight { Escape }
import ./foraging { Chase }
import ./obstacles
import ./stream { Stream, cast_until, get_a_take, land, leave_with, run_steps, seam, stocked }

test "a fly drifts just as an insect does, and is withdrawn where that would be washed away" {
  var stream = Stream(obstacles.opening())

  // The second insect has the same number as the first cast, and so wriggles alike.
  stream.scatter(vec2(60, 60), 2)
  stream.cast(:olive, stream.ledger.drift.insects[1].at)
  while stream.ledger.drift.insects.get(1) is some(insect) {
    expect stream.rod.fly()?.at == insect.at
    stream.step()
  }

  expect stream.rod.stage is :idle and stream.steps > 300
}

test "casting again replaces the fly, and a cast at the bank withdraws it" {
  var stream = Stream([])
  stream.cast(:olive, vec2(100, 0))
  stream.cast(:sedge, vec2(200, 50))
  expect stream.rod.fly() is some(fly) and (fly.pattern, fly.at) == (:sedge, vec2(200, 50))
  stream.cast(:sedge, vec2(200, 220))
  expect stream.rod.stage is :idle
}

test "a fly adds nothing to either side of the accounts" {
  var fished = Stream(obstacles.opening()), quiet = Stream(obstacles.opening())
  fished.cast(:mayfly, vec2(60, 60))
  for _ in 0..30 {
    fished.run_for(1)
    quiet.run_for(1)
    (with_fly, without) = (fished.ledger.drift, quiet.ledger.drift)
    expect with_fly.insects == without.insects
    expect (with_fly.arrived, with_fly.washed_away) == (without.arrived, without.washed_away)
  }
}

fn dart_for_fly(trout: Trout) -> Chase? {
  :chasing(chase) = trout.activity else return none
  if chase.dart.chance.prey is :fly(_) { chase } else { none }
}

fn is_chased(edit stream: Stream, pattern: Pattern) -> Bool {
  cast_until(edit stream, pattern, seam, now => dart_for_fly(now.trout[0]) is not none)
}

test "a trout pays to take the fly, gains nothing, and drops it after a second and a half" {
  var stream = stocked([40])
  expect is_chased(edit stream, :olive)
  (was, meals) = (copy stream.ledger, stream.trout[0].meals)
  while stream.rod.trout() is none { stream.step() }
  expect stream.rod.stage is :taken(0, :olive, 0) and was.darting > 0

  stream.cast(:sedge, vec2(100, 0))
  stream.withdraw()
  run_steps(edit stream, 89)
  expect stream.rod.stage is :taken(0, :olive, _)
  stream.step()
  expect stream.rod.stage is :idle and stream.trout[0].activity is :resting
  expect stream.trout[0].is_home(stream.habitat) and stream.trout[0].meals == meals
  expect stream.ledger.drift.eaten == was.drift.eaten and stream.ledger.darting == was.darting
  expect was.reserve(0) - stream.ledger.reserve(0) == stream.ledger.swimming - was.swimming
  expect is_chased(edit stream, :olive)
}

test "from 45 cm, a trout only chases a mayfly pattern in the afternoon" {
  (length, wait, is_fooled) = each((44, 0, true), (45, 0, false), (45, 110, true))
  var stream = stocked([])
  stream.run_for(wait)
  stream.stock([length])
  expect is_chased(edit stream, :mayfly) == is_fooled
  expect stream.trout[0].length == length
}

test "a cast 29 cm from a trout is refused for its whole drift, though one downstream may take it" {
  (gap, is_refused) = each((F32(29), true), (F32(31), false))
  var stream = stocked([40, 38]), chasers = Set<Int>()
  for _ in 0..20 {
    while not stream.trout[0].is_home(stream.habitat) { stream.step() }
    stream.cast(:mayfly, stream.trout[0].at() + vec2(-0.28, 0.96) * gap)
    while stream.rod.fly() is some(fly) and fly.at.x < 450 {
      expect (stream.trout[0].refusal(fly, :mayfly) == :startled) == is_refused
      stream.step()
      for one in stream.trout {
        if dart_for_fly(one) is not none { chasers.add(one.id) }
      }
    }

    stream.withdraw()
    stream.run_for(2)
  }

  expect chasers.has(0) != is_refused and chasers.has(1)
}

test "a dart misses if the angler casts again, even right at its tip" {
  var stream = stocked([40])
  expect is_chased(edit stream, :olive)
  var undisturbed = copy stream
  while dart_for_fly(stream.trout[0]) is some(chase) and chase.petal.progress < 1 {
    stream.cast(:olive, chase.petal.tip)
    stream.step()
    undisturbed.step()
  }

  expect stream.rod.stage is :drifting(_) and undisturbed.rod.trout() == 0
}

test "a strike hooks the trout 1.4 seconds after the take, and not 1.6" {
  (steps, is_hooked) = each((84, true), (96, false))
  var stream = stocked([40])
  get_a_take(edit stream, :olive)
  run_steps(edit stream, steps)
  stream.strike()
  expect (stream.rod.captive() == 0) == is_hooked
  expect stream.habitat.tenancy.homes.has(0) != is_hooked
  expect stream.traces.news.has(:hooked(0, :olive)) == is_hooked
}

test "another trout moves up into the lie of one that's on the line" {
  var stream = stocked([40, 36])
  get_a_take(edit stream, :olive)
  expect stream.rod.trout() == 0
  stream.strike()
  land(edit stream)
  stream.run_for(19)
  expect stream.rod.captive() == 0
  expect stream.habitat.tenancy.holder(stream.habitat.lies[0].id) == 1
}

// A trout of 40 cm from behind the boot, which has this much energy as it's hooked on an olive.
fn hooked_with(reserve: Int) -> Stream {
  var stream = stocked([40])
  get_a_take(edit stream, :olive)
  leave_with(edit stream, 0, reserve)
  stream.strike()
  stream
}

test "a trout that gets away isn't listed, finds a lie, and only refuses that pattern" {
  var stream = hooked_with(1000)
  (is_held, escape) = each((true, Escape.broke_line), (false, Escape.threw_hook))
  stream.hold_line(is_held)
  while stream.rod.captive() is not none { stream.step() }
  expect stream.traces.news.last() == :escaped(0, escape) and stream.traces.landings.is_empty()
  expect stream.habitat.home_of(0) is none

  stream.run_for(10)
  expect stream.trout[0].is_home(stream.habitat) or stream.trout[0].activity is :chasing(_)
  var olives = 0
  stream.cast(:olive, seam)
  expect stream.rod.fly().map(fly => stream.trout[0].refusal(fly, :olive))
    == some(some(:hooked_before))
  expect not cast_until(edit stream, :olive, seam, now => {
    if now.trout[0].activity is :chasing(chase) and chase.dart.chance.worth == 120 { olives += 1 }
    dart_for_fly(now.trout[0]) is not none
  })

  expect olives > 0 and is_chased(edit stream, :sedge)
}

// The last of the line is held back until 12 seconds are up. It's won in the step after that.
fn landed_after_12_seconds() -> Stream {
  var stream = hooked_with(1000)
  while stream.rod.stage is :playing(_, fight) {
    is_due = fight.line >= 720 - fight.steps
    stream.hold_line(
      if fight.is_running { is_due and fight.strain < 55 } else { is_due or fight.line > 8 }
    )
    stream.step()
    if stream.rod.stage is :netted(_, _) { expect fight.steps == 720 }
  }

  expect (stream.ledger.reserve(0), stream.ledger.fighting) == (520, 480)
  stream
}

test "a trout that's kept is gone, and takes what the fight left it" {
  var stream = landed_after_12_seconds()
  stream.run_for(19)
  stream.keep()
  expect stream.ledger.kept == 520 and stream.trout.is_empty() and stream.rod.stage is :idle
  expect stream.traces.landings
    == [Landing { trout: 0, length: 40, pattern: :olive, setting: :behind_boot, fate: :kept }]
  expect stream.traces.news.last() == :kept(0)
}

test "a trout that's released, or left for 20 seconds, is the same trout" {
  var stream = landed_after_12_seconds()
  run_steps(edit stream, 1199)
  expect stream.rod.captive() == 0 and stream.traces.landings[0].fate == :in_net
  if each(true, false) { stream.release() } else { stream.step() }
  stream.keep()
  expect stream.rod.stage is :idle and stream.traces.news.last() == :released(0)
  expect (stream.trout[0].id, stream.trout[0].length, stream.ledger.reserve(0)) == (0, 40, 520)
  expect stream.traces.landings.map(landing => landing.fate) == [:released]
  stream.run_for(10)
  expect stream.habitat.home_of(0) is not none
}

test "a trout with nothing left stays on the line, and only goes hungry once it's released" {
  var stream = hooked_with(100)
  stream.hold_line(false)
  run_steps(edit stream, 149)
  expect stream.ledger.reserve(0) == 1 and stream.rod.stage is :playing(0, run) and run.is_running
  stream.hold_line(true)
  stream.step()
  while stream.rod.stage is :playing(_, fight) {
    expect not fight.is_running and (stream.ledger.reserve(0), stream.ledger.fighting) == (0, 100)
    stream.step()
  }

  stream.run_for(5)
  expect stream.rod.stage is :netted(0, _)
  stream.release()
  stream.run_for(15)
  expect stream.traces.news.last() == :left(0, :hungry) and stream.trout.is_empty()
}

test "a trout on the line can't be kept or released" {
  var stream = hooked_with(1000)
  stream.keep()
  stream.release()
  expect stream.rod.stage is :playing(0, _) and stream.trout[0].activity is :hooked(_)
}

test "the last 20 landings are listed, newest first" {
  var traces = Traces {}
  for trout in 0..23 {
    traces.record(Landing { trout, length: 40, pattern: :midge, setting: :by_bank })
  }

  expect traces.landings.map(landing => landing.trout) == List.filled_by(20, k => 22 - k)
}

test "in the opening stream, ten casts of what's hatching above the boot's trout bring a take" {
  set_time_limit(4m)
  opening = Stream.opening()
  for wait in [0, 10, 20, 40] {
    for at in [vec2(208, 50), vec2(208, 70), vec2(208, -35), vec2(208, -55), vec2(190, 25)] {
      var stream = copy opening
      stream.run_for(wait)
      pattern = if wait < 30 { Pattern.olive } else { Pattern.mayfly }

      // Five seconds take a fly past both of the lies behind the boot.
      expect cast_until(
        edit stream,
        pattern,
        at,
        now => now.rod.trout() is not none,
        steps_adrift: 300,
      )
    }
  }
}
