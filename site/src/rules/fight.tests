import random

// Returns how it ended and after how many seconds. The angler is told how many steps the trout has
// been running or resting for.
fn play(length: Length, seed: Int, holds: fn(Fight, Int) -> Bool) -> (Ending, F64) {
  var fight = Fight(length), rng = random.new(seed), spell = 0
  loop {
    was_running = fight.is_running
    fight.hold(holds(fight, spell))
    if fight.step(true, rng.between(0, most_luck)) is some(ending) {
      return (ending, F64(fight.steps) / 60.0)
    }

    spell = if fight.is_running == was_running { spell + 1 } else { 0 }
  }
}

test "played well, a small trout takes about 10 seconds to land, and the largest about 25" {
  (length, usual) = each((30, 10.0), (60, 25.0))

  // One angler is instant, and the other takes a quarter of a second to react.
  delay = each(0, 15)
  times = List.filled_by(50, seed => {
    (ending, seconds) = play(length, seed, (fight, spell) => fight.is_running == (spell < delay))
    expect ending == :landed
    seconds
  })

  expect (times.sum() / 50.0).is_near(usual, usual * 0.15)
  expect times.all(seconds => seconds.is_near(usual, 4.0))
}

test "the line takes up to a second of holding in each run" (seed: u8) {
  (steps, ending) =
    each((54, Ending.landed), (60, Ending.landed), (61, Ending.escaped(:broke_line)))

  // It was already held for the run's first step.
  expect play(40, seed, (fight, spell) => not fight.is_running or spell < steps - 1).0 == ending
}

test "holding for 0.6 seconds twice in one run breaks the line" (seed: u8) {
  (ending, seconds) =
    play(40, seed, (fight, spell) => fight.is_running and spell is 0..=35 | 60..=95)
  expect ending == :escaped(:broke_line) and seconds < 2.5
}

test "ten seconds of slack throw the hook, but only if they're unbroken" {
  expect play(40, 1, (_, _) => false) == (:escaped(:threw_hook), 10.0)
  var fight = Fight(40)
  for _ in 0..3 {
    fight.hold(true)
    fight.hold(false)
    for _ in 0..599 { expect fight.step(true, 0) is none }
  }
}

test "a trout with nothing left stops its run, makes no more, and can be landed" {
  var fight = Fight(40)
  while not fight.is_running { _ = fight.step(true, 0) }
  while fight.step(false, 0) is none { expect not fight.is_running }
  expect fight.line <= 0
}
