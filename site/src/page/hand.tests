import shading { vec2 }
import ../stream/obstacles
import ../stream/stream { get_a_take, land, place_from_bytes, run_steps, stocked }
import ./layout { Area }

// In this window, the toolbar is well up the bank.
const desk = layout_of(Shape { width: 1400, height: 900, rows: 0 })

fn after(gestures: [Gesture]) -> Stream {
  var stream = Stream(obstacles.opening()), hand = Hand()
  for gesture in gestures { _ = hand.apply(gesture, desk, edit stream) }
  stream
}

test "dragging the boot moves it and its wake, until it's let go" {
  stream = after([
    :press(:flies, vec2(240, 8)), :move(vec2(305, 90)), :release(vec2(305, 90)), :move(vec2(0, 0)),
  ])
  expect stream.habitat.obstacles[0].at == vec2(300, 90)
  expect stream.habitat.current.speed(vec2(360, 90)) < 10
    and stream.habitat.current.speed(vec2(250, 0)) > 40
}

test "dragging over open water moves nothing" {
  expect after([:press(:flies, vec2(150, 100)), :move(vec2(235, 8))]).habitat.obstacles
    == obstacles.opening()
}

test "a press on the water scatters a handful of flies, and a drag sows more" {
  stream = after([:press(:flies, vec2(150, 60)), :move(vec2(155, 60)), :move(vec2(170, 60))])
  expect stream.ledger.drift.insects.size == 8
  expect stream.ledger.drift.insects.all((_, fly) => (fly.at - vec2(150, 60)).length() < 32)
}

test "flies that fall on the bank, and moves with no press, add nothing" {
  expect after([:move(vec2(150, 60)), :press(:flies, vec2(150, 240))]).ledger.drift.arrived == 0
}

test "a boot can be dropped in, and dragged out onto the bank" {
  dropping = [Gesture.press(:boot, vec2(100, 80)), :release(vec2(100, 80))]
  dropped = after(dropping).habitat
  expect dropped.obstacle_at(vec2(100, 80))?.kind == :boot
    and dropped.current.speed(vec2(170, 80)) < 30

  lifting = [Gesture.press(:flies, vec2(100, 80)), :move(vec2(100, 230)), :release(vec2(100, 230))]
  expect after(dropping[..] + lifting).habitat.obstacles == obstacles.opening()
}

test "the stream holds fourteen obstacles, and then says that it's full" {
  var stream = Stream(obstacles.opening()), hand = Hand()
  for _ in 0..9 { expect hand.apply(:toss(:stone), desk, edit stream) is none }
  expect hand.apply(:toss(:boot), desk, edit stream) == :stream_is_full
  expect stream.habitat.obstacles.size == 14
}

const olive = Tool.rod(:olive)

test "the rod casts one fly, which a drag doesn't move, and the bank or another tool withdraws" {
  casting = [Gesture.press(olive, vec2(150, 60)), :move(vec2(190, 60)), :release(vec2(190, 60))]
  expect after(casting).rod.fly()?.at == vec2(150, 60) and after(casting).ledger.drift.arrived == 0
  ending = each(Gesture.press(olive, vec2(150, 230)), Gesture.change_tool)
  expect after(casting[..] + [ending]).rod.stage is :idle
}

test "the rod casts onto a trout, and drags a stone without withdrawing the fly" {
  var stream = stocked([40]), hand = Hand()
  at = stream.trout[0].body.middle()
  expect hand.apply(:press(olive, at), desk, edit stream) is none
  for gesture in [Gesture.release(at), :press(olive, vec2(235, 8)), :move(vec2(100, 8))] {
    _ = hand.apply(gesture, desk, edit stream)
  }

  expect stream.rod.fly()?.at == at and stream.habitat.obstacles[0].at == vec2(100, 8)
}

test "a touch anywhere strikes 1.4 seconds after the take, and one at 1.6 is a new cast" {
  var stream = stocked([40]), hand = Hand()
  get_a_take(edit stream, :olive)
  run_steps(edit stream, 84)
  var late = copy stream
  _ = hand.apply(:press(olive, each(vec2(600, 0), vec2(235, 8), vec2(20, 240))), desk, edit stream)
  expect stream.rod.stage is :playing(0, fight) and fight.is_held

  run_steps(edit late, 12)
  _ = hand.apply(:press(olive, vec2(600, 0)), desk, edit late)
  expect late.rod.fly()?.at == vec2(600, 0)
}

test "no stone moves, goes or comes from the take until the trout is free" {
  var stream = stocked([40]), hand = Hand()
  _ = hand.apply(:press(olive, vec2(235, 8)), desk, edit stream)
  get_a_take(edit stream, :olive)
  meddling = [
    Gesture.move(vec2(100, 230)), :release(vec2(100, 230)), :toss(:stone), :toss(:boot),
    :change_tool, :press(:stone, vec2(235, 8)), :move(vec2(100, 0)), :release(vec2(100, 230)),
  ]
  for gesture in meddling { _ = hand.apply(gesture, desk, edit stream) }
  expect stream.rod.stage is :playing(0, fight) and not fight.is_held
  land(edit stream)
  for gesture in meddling { _ = hand.apply(gesture, desk, edit stream) }
  expect stream.rod.stage is :netted(0, _) and stream.habitat.obstacles == obstacles.opening()[..1]

  for gesture in [Gesture.release_trout, :press(olive, vec2(235, 8)), :move(vec2(100, 8))] {
    _ = hand.apply(gesture, desk, edit stream)
  }

  expect stream.rod.stage is :idle and stream.habitat.obstacles[0].at == vec2(100, 8)
}

type Side = Int where 280 <= it <= 1400

// A window, with a toolbar of one to three rows that's no wider than the page's.
data Shape { width: Side, height: Side, rows: u8 }

fn layout_of(shape: Shape) -> Layout {
  (width, height) = (F32(shape.width), F32(shape.height))
  size = vec2(min(width, height * 2.25), min(height, width * 2.25))
  left = max((size.x - 752) / 2, 4)
  top = size.y - 64 - F32(shape.rows % 3) * 46
  toolbar = Area { left, top, right: size.x - left, bottom: size.y - 10 }
  Layout { size, dock: Area { ..toolbar, left: 4, top: 84, right: size.x - 4 }, toolbar }
}

type Deed = drag(u8, u8, i8) | drop(Bool, u8, i8) | throw_in

fn gestures_of(deed: Deed, stream: Stream) -> List<Gesture> {
  match deed {
    :drag(which, x, y) => {
      standing = stream.habitat.obstacles
      [:grab(standing[which % standing.size].at), :move(place_from_bytes(x, y)), :cancel]
    }
    :drop(is_boot, x, y) => [
      :press(if is_boot { :boot } else { :stone }, place_from_bytes(x, y)),
      :cancel,
    ]
    :throw_in => [:toss(:stone)]
  }
}

// A finger tries every eighth pixel that's well clear of the toolbar, and takes out what it finds.
fn clear_out(layout: Layout, edit stream: Stream) {
  var hand = Hand()
  bar = layout.toolbar
  for x in 0..layout.size.x.to_int_clamped() by 8 {
    for y in 0..layout.size.y.to_int_clamped() by 8 {
      if F32(y) > bar.top - 6 and bar.left - 6 < F32(x) < bar.right + 6 { continue }
      at = layout.viewport().place_at(vec2(F32(x), F32(y)) / layout.size)
      while hand.grab(at, layout, stream) { hand.release(vec2(400, -250), edit stream) }
    }
  }
}

test "whatever is dragged, dropped or thrown stays in sight, and can be reached in any window" (
  shape: Shape,
  deeds: [Deed; 4],
  later: Shape,
) {
  set_time_limit(4m)
  var stream = stocked([]), hand = Hand()
  layout = layout_of(shape)
  for deed in deeds {
    for gesture in gestures_of(deed, stream) { _ = hand.apply(gesture, layout, edit stream) }
  }

  expect layout.handles(stream.habitat.obstacles[1..]).is_empty()
  clear_out(layout_of(later), edit stream)
  expect stream.habitat.obstacles.is_empty()
}

test "a stone that's behind the toolbar stays where it is, until its handle is dragged" {
  phone = layout_of(Shape { width: 400, height: 800, rows: 1 })
  var stream = Stream([]), hand = Hand()
  _ = stream.habitat.drop_obstacle(:stone, vec2(770, 0))
  for gesture in [Gesture.press(:flies, vec2(674, 0)), :release(vec2(674, 0))] {
    _ = hand.apply(gesture, phone, edit stream)
  }

  expect stream.habitat.obstacles[0].at == vec2(770, 0) and stream.ledger.drift.arrived == 0
  for gesture in [Gesture.press(:flies, vec2(674, 0)), :move(vec2(300, 0))] {
    _ = hand.apply(gesture, phone, edit stream)
  }

  expect (stream.habitat.obstacles[0].at - vec2(300, 0)).length() < 0.01
}
