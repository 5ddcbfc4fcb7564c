// What the pointer does to the stream.
import shading { Vec2 }
import ../stream/stream { Stream }

const handful = 7

// A drag across the water lets a fly fall after each this many centimeters.
const sowing_gap: F32 = 16

pub type Gesture = press(Vec2) | move(Vec2) | release

// `offset` goes from the pointer to the middle of the obstacle, so that it doesn't jump when it's
// picked up.
type Grip = empty | holding(obstacle: Int, offset: Vec2) | sowing(last: Vec2)

pub type Hand { grip: Grip = :empty }

pub fn Hand.new() -> Hand { Hand {} }

pub fn Hand.apply(edit self, gesture: Gesture, edit stream: Stream) {
  match gesture {
    :press(at) => @press(at, edit stream)
    :move(at) => @move(at, edit stream)
    :release => @grip = :empty
  }
}

fn Hand.press(edit self, at: Vec2, edit stream: Stream) {
  if stream.habitat.obstacle_at(at) is some(held) {
    @grip = :holding(held.id, held.at - at)
    return
  }

  stream.scatter(at, handful)
  @grip = :sowing(at)
}

fn Hand.move(edit self, at: Vec2, edit stream: Stream) {
  match @grip {
    :holding(obstacle, offset) => stream.habitat.move_obstacle(obstacle, at + offset)
    :sowing(last) if (at - last).length() >= sowing_gap => {
      stream.scatter(at, 1)
      @grip = :sowing(at)
    }
    else => {}
  }
}
