// The stones and boots that stand in the stream. To the water and the trout, each is a circle.
import shading { Vec2, clamp, vec2 }
import ./channel

pub type Kind = stone | boot

// `id` also seeds the details of how it looks. `height` falls from 1 to 0 as it's dropped in.
pub data Obstacle { id: Int, kind: Kind, at: Vec2, radius: F32, height: F32 = 0 }

pub const most = 14
pub const boot_radius: F32 = 33

pub fn opening() -> List<Obstacle> {
  [
    Obstacle { id: 0, kind: :boot, at: vec2(235, 8), radius: boot_radius },
    Obstacle { id: 1, kind: :stone, at: vec2(70, -92), radius: 17 },
    Obstacle { id: 2, kind: :stone, at: vec2(450, -92), radius: 24 },
    Obstacle { id: 3, kind: :stone, at: vec2(520, 72), radius: 22 },
    Obstacle { id: 4, kind: :stone, at: vec2(650, -25), radius: 19 },
  ]
}

// Puts it as near to a place as it can be while it's in the water and in view.
pub fn Obstacle.move_to(edit self, to: Vec2) {
  @at = channel.off_the_bank(vec2(clamp(to.x, 20, channel.length - 20), to.y), @radius + 8)
}

// The distance from its edge, which is negative inside it.
pub fn Obstacle.distance_to(self, at: Vec2) -> F32 { (at - @at).length() - @radius }

// The topmost one that's at this place, or very near it.
pub fn topmost_at(obstacles: [Obstacle], at: Vec2) -> Obstacle? {
  obstacles.last_where(obstacle => obstacle.distance_to(at) < 6)
}

// The distance to the nearest obstacle or bank.
pub fn clearance(obstacles: [Obstacle], at: Vec2) -> F32 {
  var nearest = channel.to_bank(at)
  for obstacle in obstacles { nearest = min(nearest, obstacle.distance_to(at)) }
  nearest
}
