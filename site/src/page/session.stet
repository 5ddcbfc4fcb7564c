// Runs the stream, and passes it what the visitor does. The stream belongs to one task, so the
// views leave their requests here for the next frame.
import browser
import gpu
import graphics
import shading { Vec2, vec2 }
import widgets/toasts
import ./report { Report }
import ./controls
import ../picture/painter { Painter }
import ../picture/viewport { Viewport }
import ../stream/stream { Stream, steps_a_second }
import ./hand { Gesture, Hand, Reply, Tool }

const step_millis = 1000.0 / steps_a_second

// The words on the page change this often, which is slowly enough to read.
const report_millis = 250.0

// This is none while the page is finding out.
pub var has_gpu: Bool? = none

pub var report: Report? = none

var screen: HTMLCanvasElement? = none
var gestures: List<Gesture> = []

pub fn show_on(canvas: HTMLCanvasElement) { @screen = canvas }

pub fn press(event: PointerEvent) {
  if event.button == 0 { @gestures.push(:press(controls.tool, place_of(event))) }
}

// Moving an obstacle is a lot of work, so only the last of a frame's moves is kept.
pub fn move(event: PointerEvent) {
  if @gestures.last() is some(:move(_)) { _ = @gestures.pop() }
  @gestures.push(:move(place_of(event)))
}

pub fn release(event: PointerEvent) { @gestures.push(:release(place_of(event))) }

pub fn cancel() { @gestures.push(:cancel) }

pub fn toss(tool: Tool) { @gestures.push(:toss(tool)) }

fn place_of(event: PointerEvent) -> Vec2 {
  size = vec2(F32(max(event.width, 1.0)), F32(max(event.height, 1.0)))
  Viewport(size.x, size.y).place_at(vec2(F32(event.x), F32(event.y)) / size)
}

// A browser may take its GPU away, as after a long sleep, and then have none for a while.
task find_gpu {
  loop {
    @has_gpu = await gpu.start()
    if @has_gpu == true {
      await gpu.lost()
      @has_gpu = none
    }

    await sleep(2s)
  }
}

task play {
  run while @screen is some(canvas)

  var stream = Stream.opening(), hand = Hand(), painter: Painter? = none
  var last_frame = await Window.next_frame(), unspent = step_millis / 4, next_report = 0.0
  loop {
    now = await Window.next_frame()

    // A hidden tab gets no frames, so the gap is limited.
    unspent += min(now - last_frame, 4 * step_millis) * controls.pace
    last_frame = now
    for gesture in replace(edit @gestures, []) {
      if hand.apply(gesture, edit stream) is some(reply) { answer(reply) }
    }

    stream.habitat.set_level(F32(controls.river_percent) / 100)
    while unspent >= step_millis {
      stream.step()
      unspent -= step_millis
    }

    if now >= next_report {
      (@report, next_report) = (Report(stream, window_viewport()), now + report_millis)
    }

    paint(edit painter, canvas, stream)
  }
}

fn window_viewport() -> Viewport {
  (width, height) = Window.size()
  Viewport(F32(width), F32(height))
}

fn answer(reply: Reply) {
  match reply {
    :stream_is_full => toasts.show("The stream is full. Drag something out onto the bank first.")
    :touched_trout(trout) => controls.follow(if controls.followed == trout { none } else { trout })
  }
}

fn paint(edit painter: Painter?, canvas: HTMLCanvasElement, stream: Stream) {
  if @has_gpu != true {
    painter = none
    return
  }

  graphics.resize_to_display(canvas, most_pixels: 2_600_000)
  if painter is none { painter = Painter(canvas) }
  if edit painter is some(ready) { ready.draw(canvas, stream, controls.followed) }
}
