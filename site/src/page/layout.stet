// Where the controls lie on the picture, and how things keep clear of them. Boxes and sizes are in
// the page's pixels, from the picture's top left corner. ruler.stet does the measuring. The stream
// knows nothing of the page, so a hooked trout keeps to the fixed bounds in stream/arena.stet.
import shading { Vec2, vec2 }
import ../picture/viewport { Viewport }
import ../rules/darts
import ../stream/obstacles { Obstacle }

// The middle of a stone stops this far short of the toolbar, which leaves room for a finger on it.
const finger_room: F32 = 16

// A trout's card is never larger than this, with the gap between it and the toolbar.
const card_room = vec2(248, 188)

// A card keeps this many centimeters beyond a trout's reach, which clears the width of the dashed
// ring that's drawn there.
const reach_margin = 2

pub table Corner | is_top: Bool | is_right: Bool {
  bottom_left    | false        | false
  bottom_right   | false        | true
  top_left       | true         | false
  top_right      | true         | true
}

pub data Area { left: F32, top: F32, right: F32, bottom: F32 }

fn Area.has(self, pixel: Vec2) -> Bool { @left <= pixel.x < @right and @top <= pixel.y < @bottom }

// It's negative inside.
fn Area.distance_to(self, pixel: Vec2) -> F32 {
  beyond = vec2(max(@left - pixel.x, pixel.x - @right), max(@top - pixel.y, pixel.y - @bottom))
  beyond.map(way => max(way, 0)).length() + min(max(beyond.x, beyond.y), 0)
}

// `dock` is the part of the window that the toolbar and the card are laid out in. `card` is where
// a followed trout's card is now.
pub data Layout { size: Vec2, dock: Area, toolbar: Area, card: Area? = none }

pub fn Layout.viewport(self) -> Viewport { Viewport(@size.x, @size.y) }

fn Layout.pixel_of(self, at: Vec2) -> Vec2 { @viewport().in_window(at) * @size }

pub fn Layout.is_on_card(self, pixel: Vec2) -> Bool { @card is some(card) and card.has(pixel) }

// The strip below the toolbar is too thin for a finger, so it counts as the toolbar's.
fn Layout.is_at_toolbar(self, at: Vec2, margin: F32) -> Bool {
  pixel = @pixel_of(at)
  pixel.y > @toolbar.top - margin and @toolbar.left - margin < pixel.x < @toolbar.right + margin
}

// An obstacle, once it's as near to a place as it can be while it's clear of the toolbar.
pub fn Layout.placed(self, take obstacle: Obstacle, to: Vec2) -> Obstacle {
  obstacle.move_to(to)
  if @is_at_toolbar(obstacle.at, finger_room) {
    above = vec2(@pixel_of(obstacle.at).x, @toolbar.top - finger_room)
    obstacle.move_to(@viewport().place_at(above / @size))
  }

  obstacle
}

// Turning a phone can still put the toolbar over an obstacle, and moving that would upset the
// trout. So it gets a handle, which is a copy of it at the toolbar's edge.
pub fn Layout.handles(self, standing: [Obstacle]) -> List<Obstacle> {
  standing.filter(one => @is_at_toolbar(one.at, finger_room / 2)).map(one => @placed(one, one.at))
}

// The corner for the card of a trout that holds a lie. It stays where it is while that's clear of
// the trout's reach, and if no corner is clear it takes the farthest.
pub fn Layout.corner_for(self, lie: Vec2, present: Corner) -> Corner {
  best = Corner.all.min_by(corner => @intrusion(corner, lie)) else panic("there are four corners")
  if @intrusion(best, lie) < @intrusion(present, lie) { best } else { present }
}

// How far a card in this corner would come into the reach around a lie, or 0 if it would be clear.
// This goes by the largest card and the longest reach, so that the card doesn't move when its words
// change or the trout grows.
fn Layout.intrusion(self, corner: Corner, lie: Vec2) -> F32 {
  reach = F32(darts.reach(darts.longest) + reach_margin) / @viewport().pixel
  max(reach - @card_room_in(corner).distance_to(@pixel_of(lie)), 0)
}

// A card at the bottom is on top of the toolbar, or else beside it.
fn Layout.card_room_in(self, corner: Corner) -> Area {
  left = if corner.is_right { @dock.right - card_room.x } else { @dock.left }
  (top, bottom) = if corner.is_top {
    (@dock.top, @dock.top + card_room.y)
  } else {
    (@toolbar.top - card_room.y, @dock.bottom)
  }

  Area { left, top, right: left + card_room.x, bottom }
}
