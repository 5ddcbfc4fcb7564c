// Where the controls lie on the picture, and how things keep clear of them. Boxes and sizes are in
// the page's pixels, from the picture's top left corner.
import shading { Vec2, vec2 }
import ../picture/viewport { Viewport }
import ../stream/obstacles { Obstacle }

// The middle of a stone stops this far short of the toolbar, which leaves room for a finger on it.
const finger_room: F32 = 16

pub data Area { left: F32, top: F32, right: F32, bottom: F32 }

pub data Layout { size: Vec2, toolbar: Area }

pub fn Layout.viewport(self) -> Viewport { Viewport(@size.x, @size.y) }

fn Layout.pixel_of(self, at: Vec2) -> Vec2 { @viewport().in_window(at) * @size }

// The strip below the toolbar is too thin for a finger, so it counts as the toolbar's.
fn Layout.is_at_toolbar(self, at: Vec2, margin: F32) -> Bool {
  pixel = @pixel_of(at)
  pixel.y > @toolbar.top - margin and @toolbar.left - margin < pixel.x < @toolbar.right + margin
}

// An obstacle, once it's as near to a place as it can be while it's clear of the toolbar.
pub fn Layout.placed(self, take obstacle: Obstacle, to: Vec2) -> Obstacle {
  obstacle.move_to(to)
  if @is_at_toolbar(obstacle.at, finger_room) {
    above = vec2(@pixel_of(obstacle.at).x, @toolbar.top - finger_room)
    obstacle.move_to(@viewport().place_at(above / @size))
  }

  obstacle
}

// Turning a phone can still put the toolbar over an obstacle, and moving that would upset the trout.
// So it gets a handle, which is a copy of it at the toolbar's edge.
pub fn Layout.handles(self, standing: [Obstacle]) -> List<Obstacle> {
  standing.filter(one => @is_at_toolbar(one.at, finger_room / 2)).map(one => @placed(one, one.at))
}
