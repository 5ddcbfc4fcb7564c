// Turns the pointer's events into gestures, which wait here for the next frame.
import shading { Vec2, vec2 }
import ../picture/viewport { Viewport }
import ./controls
import ./hand { Gesture, Tool }

var gestures: List<Gesture> = []

// The pointer that is pressed. Other fingers are ignored until it is let go.
var pressed: Int? = none

pub fn take_gestures() -> List<Gesture> { replace(edit @gestures, []) }

pub fn press(event: PointerEvent) {
  if event.button != 0 or (event.touch and @pressed is not none) { return }
  @pressed = event.id
  @gestures.push(:press(controls.tool, place_of(event)))
}

// Moving an obstacle is a lot of work, so only the last of a frame's moves is kept.
pub fn move(event: PointerEvent) {
  if @pressed != event.id { return }
  if @gestures.last() is some(:move(_)) { _ = @gestures.pop() }
  @gestures.push(:move(place_of(event)))
}

pub fn release(event: PointerEvent) { finish(event, :release(place_of(event))) }

pub fn cancel(event: PointerEvent) { finish(event, :cancel) }

fn finish(event: PointerEvent, gesture: Gesture) {
  if @pressed != event.id { return }
  @pressed = none
  @gestures.push(gesture)
}

pub fn toss(tool: Tool) { @gestures.push(:toss(tool)) }

fn place_of(event: PointerEvent) -> Vec2 {
  size = vec2(F32(max(event.width, 1.0)), F32(max(event.height, 1.0)))
  Viewport(size.x, size.y).place_at(vec2(F32(event.x), F32(event.y)) / size)
}
