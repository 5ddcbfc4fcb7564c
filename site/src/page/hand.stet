// What the pointer does to the stream.
import shading { Vec2 }
import ../stream/stream { Stream }

pub type Gesture = press(Vec2) | move(Vec2) | release

// `offset` goes from the pointer to the middle of the obstacle, so that it doesn't jump when it's
// picked up.
data Grip { obstacle: Int, offset: Vec2 }

pub type Hand { grip: Grip? = none }

pub fn Hand.new() -> Hand { Hand {} }

pub fn Hand.apply(edit self, gesture: Gesture, edit stream: Stream) {
  match gesture {
    :press(at) =>
      @grip = stream.obstacle_at(at).map(held => Grip { obstacle: held.id, offset: held.at - at })
    :move(at) => if @grip is some(grip) { stream.move_obstacle(grip.obstacle, at + grip.offset) }
    :release => @grip = none
  }
}
