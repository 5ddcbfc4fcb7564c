// Turns the pointer's events and the keys into gestures, which wait here for the next frame.
import shading { Vec2, vec2 }
import ../picture/viewport { Viewport }
import ./controls
import ./hand { Gesture, Tool }
import ./ruler

type Presser = pointer(id: Int) | keys

// An arrow key moves the crosshair across the picture in this many steps.
const crosshair_steps = 50

var gestures: List<Gesture> = []

// Whatever is pressed. Other fingers and keys are ignored until it is let go.
var pressed: Presser? = none

// Where the keys point, from (0, 0) at the top left of the picture to (1, 1).
pub var crosshair = vec2(0.5, 0.5)

pub fn take_gestures() -> List<Gesture> { replace(edit @gestures, []) }

pub fn press(event: PointerEvent) {
  if event.button != 0 or (event.touch and @pressed is not none) { return }
  at = place_of(event)

  // A trout's card lets the pointer through, but only so that it can pick up what's underneath.
  is_on_card = ruler.measure().is_on_card(pixel_of(event))
  begin(:pointer(event.id), if is_on_card { :grab(at) } else { :press(controls.tool, at) })
}

pub fn move(event: PointerEvent) { drag(:pointer(event.id), place_of(event)) }

pub fn release(event: PointerEvent) { finish(:pointer(event.id), :release(place_of(event))) }

pub fn cancel(event: PointerEvent) { finish(:pointer(event.id), :cancel) }

// The arrows move the crosshair, and the space bar is its button.
pub fn key_down(event: KeyEvent) {
  if event.ctrl or event.alt or event.meta { return }
  match event.key {
    "ArrowLeft" => steer(vec2(-1, 0))
    "ArrowRight" => steer(vec2(1, 0))
    "ArrowUp" => steer(vec2(0, -1))
    "ArrowDown" => steer(vec2(0, 1))
    " " => if @pressed is none and not event.repeat { begin(:keys, :press(controls.tool, aim())) }
    else => return
  }

  event.prevent_default()
}

pub fn key_up(event: KeyEvent) {
  if event.key == " " { finish(:keys, :release(aim())) }
}

// A key that's let go after the focus has moved is never reported.
pub fn lose_focus() { finish(:keys, :cancel) }

pub fn toss(tool: Tool) { @gestures.push(:toss(tool)) }

pub fn change_tool() { @gestures.push(:change_tool) }

// The button that was pressed is about to go, and the next cast needs the focus.
pub fn empty_net(gesture: Gesture) {
  @gestures.push(gesture)
  Window.focus("stream")
}

// Whatever was pressed before a take mustn't be in the way of the strike.
pub fn make_ready_to_strike() {
  if @pressed is some(presser) { finish(presser, :cancel) }
  Window.focus("stream")
}

fn steer(way: Vec2) {
  @crosshair = (@crosshair * crosshair_steps + way).map(
    steps => steps.round().clamp(0, crosshair_steps) / crosshair_steps
  )
  drag(:keys, aim())
}

fn begin(presser: Presser, gesture: Gesture) {
  @pressed = presser
  @gestures.push(gesture)
}

// Moving an obstacle is a lot of work, so only the last of a frame's moves is kept.
fn drag(presser: Presser, to: Vec2) {
  if @pressed != presser { return }
  if @gestures.last() is some(:move(_)) { _ = @gestures.pop() }
  @gestures.push(:move(to))
}

fn finish(presser: Presser, gesture: Gesture) {
  if @pressed != presser { return }
  @pressed = none
  @gestures.push(gesture)
}

fn aim() -> Vec2 { ruler.measure().viewport().place_at(@crosshair) }

fn pixel_of(event: PointerEvent) -> Vec2 { vec2(F32(event.x), F32(event.y)) }

fn place_of(event: PointerEvent) -> Vec2 {
  size = vec2(F32(max(event.width, 1.0)), F32(max(event.height, 1.0)))
  Viewport(size.x, size.y).place_at(pixel_of(event) / size)
}
