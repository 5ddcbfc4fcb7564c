import shading { vec2 }
import ../stream/obstacles

fn after(gestures: [Gesture]) -> Stream {
  var stream = Stream(obstacles.opening()), hand = Hand()
  for gesture in gestures { _ = hand.apply(gesture, edit stream) }
  stream
}

test "dragging the boot moves it and its wake, until it's let go" {
  stream = after([
    :press(:flies, vec2(240, 8)), :move(vec2(305, 90)), :release(vec2(305, 90)), :move(vec2(0, 0)),
  ])
  expect stream.habitat.obstacles[0].at == vec2(300, 90)
  expect stream.habitat.current.speed(vec2(360, 90)) < 10
    and stream.habitat.current.speed(vec2(250, 0)) > 40
}

test "dragging over open water moves nothing" {
  expect after([:press(:flies, vec2(150, 100)), :move(vec2(235, 8))]).habitat.obstacles
    == obstacles.opening()
}

test "a press on the water scatters a handful of flies, and a drag sows more" {
  stream = after([:press(:flies, vec2(150, 60)), :move(vec2(155, 60)), :move(vec2(170, 60))])
  expect stream.ledger.drift.insects.size == 8
  expect stream.ledger.drift.insects.all((_, fly) => (fly.at - vec2(150, 60)).length() < 32)
}

test "flies that fall on the bank, and moves with no press, add nothing" {
  expect after([:move(vec2(150, 60)), :press(:flies, vec2(150, 240))]).ledger.drift.arrived == 0
}

test "a boot can be dropped in, and dragged out onto the bank" {
  dropping = [Gesture.press(:boot, vec2(100, 80)), :release(vec2(100, 80))]
  dropped = after(dropping).habitat
  expect dropped.obstacle_at(vec2(100, 80))?.kind == :boot
    and dropped.current.speed(vec2(170, 80)) < 30

  lifting = [Gesture.press(:flies, vec2(100, 80)), :move(vec2(100, 230)), :release(vec2(100, 230))]
  expect after(dropping[..] + lifting).habitat.obstacles == obstacles.opening()
}

test "the stream holds fourteen obstacles, and then says that it's full" {
  var stream = Stream(obstacles.opening()), hand = Hand()
  for _ in 0..9 { expect hand.apply(:toss(:stone), edit stream) is none }
  expect hand.apply(:toss(:boot), edit stream) == :stream_is_full
  expect stream.habitat.obstacles.size == 14
}
