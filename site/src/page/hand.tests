import shading { vec2 }
import ../stream/angling { get_a_take, land, run_steps, stocked }
import ../stream/obstacles

fn after(gestures: [Gesture]) -> Stream {
  var stream = Stream(obstacles.opening()), hand = Hand()
  for gesture in gestures { _ = hand.apply(gesture, edit stream) }
  stream
}

test "dragging the boot moves it and its wake, until it's let go" {
  stream = after([
    :press(:flies, vec2(240, 8)), :move(vec2(305, 90)), :release(vec2(305, 90)), :move(vec2(0, 0)),
  ])
  expect stream.habitat.obstacles[0].at == vec2(300, 90)
  expect stream.habitat.current.speed(vec2(360, 90)) < 10
    and stream.habitat.current.speed(vec2(250, 0)) > 40
}

test "dragging over open water moves nothing" {
  expect after([:press(:flies, vec2(150, 100)), :move(vec2(235, 8))]).habitat.obstacles
    == obstacles.opening()
}

test "a press on the water scatters a handful of flies, and a drag sows more" {
  stream = after([:press(:flies, vec2(150, 60)), :move(vec2(155, 60)), :move(vec2(170, 60))])
  expect stream.ledger.drift.insects.size == 8
  expect stream.ledger.drift.insects.all((_, fly) => (fly.at - vec2(150, 60)).length() < 32)
}

test "flies that fall on the bank, and moves with no press, add nothing" {
  expect after([:move(vec2(150, 60)), :press(:flies, vec2(150, 240))]).ledger.drift.arrived == 0
}

test "a boot can be dropped in, and dragged out onto the bank" {
  dropping = [Gesture.press(:boot, vec2(100, 80)), :release(vec2(100, 80))]
  dropped = after(dropping).habitat
  expect dropped.obstacle_at(vec2(100, 80))?.kind == :boot
    and dropped.current.speed(vec2(170, 80)) < 30

  lifting = [Gesture.press(:flies, vec2(100, 80)), :move(vec2(100, 230)), :release(vec2(100, 230))]
  expect after(dropping[..] + lifting).habitat.obstacles == obstacles.opening()
}

test "the stream holds fourteen obstacles, and then says that it's full" {
  var stream = Stream(obstacles.opening()), hand = Hand()
  for _ in 0..9 { expect hand.apply(:toss(:stone), edit stream) is none }
  expect hand.apply(:toss(:boot), edit stream) == :stream_is_full
  expect stream.habitat.obstacles.size == 14
}

const olive = Tool.rod(:olive)

test "the rod casts one fly, which a drag doesn't move, and the bank or another tool withdraws" {
  casting = [Gesture.press(olive, vec2(150, 60)), :move(vec2(190, 60)), :release(vec2(190, 60))]
  expect after(casting).rod.fly()?.at == vec2(150, 60) and after(casting).ledger.drift.arrived == 0
  ending = each(Gesture.press(olive, vec2(150, 230)), Gesture.change_tool)
  expect after(casting[..] + [ending]).rod.stage is :idle
}

test "the rod casts onto a trout, and drags a stone without withdrawing the fly" {
  var stream = stocked([40]), hand = Hand()
  at = stream.trout[0].body.middle()
  expect hand.apply(:press(olive, at), edit stream) is none
  for gesture in [Gesture.release(at), :press(olive, vec2(235, 8)), :move(vec2(100, 8))] {
    _ = hand.apply(gesture, edit stream)
  }

  expect stream.rod.fly()?.at == at and stream.habitat.obstacles[0].at == vec2(100, 8)
}

test "a touch anywhere strikes 1.4 seconds after the take, and one at 1.6 is a new cast" {
  var stream = stocked([40]), hand = Hand()
  get_a_take(edit stream, :olive)
  run_steps(edit stream, 84)
  var late = copy stream
  _ = hand.apply(:press(olive, each(vec2(600, 0), vec2(235, 8), vec2(20, 240))), edit stream)
  expect stream.rod.stage is :playing(0, fight) and fight.is_held

  run_steps(edit late, 12)
  _ = hand.apply(:press(olive, vec2(600, 0)), edit late)
  expect late.rod.fly()?.at == vec2(600, 0)
}

test "no stone moves, goes or comes from the take until the trout is free" {
  var stream = stocked([40]), hand = Hand()
  _ = hand.apply(:press(olive, vec2(235, 8)), edit stream)
  get_a_take(edit stream, :olive)
  meddling = [
    Gesture.move(vec2(100, 230)), :release(vec2(100, 230)), :toss(:stone), :toss(:boot),
    :change_tool, :press(:stone, vec2(235, 8)), :move(vec2(100, 0)), :release(vec2(100, 230)),
  ]
  for gesture in meddling { _ = hand.apply(gesture, edit stream) }
  expect stream.rod.stage is :playing(0, fight) and not fight.is_held
  land(edit stream)
  for gesture in meddling { _ = hand.apply(gesture, edit stream) }
  expect stream.rod.stage is :netted(0, _) and stream.habitat.obstacles == obstacles.opening()[..1]

  for gesture in [Gesture.release_trout, :press(olive, vec2(235, 8)), :move(vec2(100, 8))] {
    _ = hand.apply(gesture, edit stream)
  }

  expect stream.rod.stage is :idle and stream.habitat.obstacles[0].at == vec2(100, 8)
}
