fn steps_in(edit pacer: Pacer, millis: F64, pace: F64 = 1.0) -> Int {
  pacer.add_frame(millis, pace)
  var steps = 0
  while pacer.take_step() { steps += 1 }
  steps
}

// The steps in each of a screen's next 120 frames, which come up to two milliseconds early.
fn steps_by_frame(edit pacer: Pacer, frames_a_second: F64) -> List<Int> {
  var steps = List<Int>()
  for frame in 0..120 {
    jitter = if frame % 4 < 2 { -1.0 } else { 1.0 }
    steps.push(steps_in(edit pacer, 1000.0 / frames_a_second + jitter))
  }

  steps
}

test "uneven frames get even steps, at 60 or 120 frames a second" {
  var slower = Pacer(), faster = Pacer()
  expect steps_by_frame(edit slower, 60.0) == List.filled(120, 1)
  expect steps_by_frame(edit faster, 120.0) == List.filled_by(120, frame => frame % 2)
}

test "a pause gives no steps, fast forward gives more, and a hidden tab's time isn't made up" {
  var pacer = Pacer()
  expect steps_in(edit pacer, 50.0, pace: 0.0) == 0
  expect steps_in(edit pacer, 50.0, pace: 4.0) == 12
  expect steps_in(edit pacer, 60_000.0) == 4
}

test "skipping the rest of a frame's steps leaves the later frames even" {
  var pacer = Pacer()
  pacer.add_frame(50.0, 4.0)
  expect pacer.take_step()
  pacer.skip_steps()
  expect not pacer.take_step()
  expect steps_by_frame(edit pacer, 60.0) == List.filled(120, 1)
}
