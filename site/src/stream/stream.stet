// The whole world. It knows nothing of the page or the GPU.
import shading { Vec2 }
import ./current { Current }
import ./obstacles { Obstacle }

pub const steps_a_second = 60
pub const step_seconds: F32 = 1.0 / 60.0

// `revision` counts the changes to the current, so that a copy can tell when it's out of date.
pub type Stream {
  pub readonly steps: Int = 0,
  pub readonly obstacles: List<Obstacle>,
  pub readonly current: Current,
  pub readonly revision: Int = 0,
}

pub fn Stream.new(take standing: List<Obstacle>) -> Stream {
  Stream { current: Current(standing), obstacles: standing }
}

// The stream as a visitor first finds it.
pub fn Stream.opening() -> Stream { Stream(obstacles.opening()) }

// In seconds.
pub fn Stream.time(self) -> F64 { F64(@steps) / steps_a_second }

pub fn Stream.step(edit self) { @steps += 1 }

// The topmost one that's at this place, or very near it.
pub fn Stream.obstacle_at(self, at: Vec2) -> Obstacle? {
  @obstacles.last_where(obstacle => obstacle.distance_to(at) < 6)
}

pub fn Stream.move_obstacle(edit self, id: Int, to: Vec2) {
  for edit obstacle in @obstacles {
    if obstacle.id == id { obstacle.move_to(to) }
  }

  @reflow()
}

fn Stream.reflow(edit self) {
  @current = Current(@obstacles)
  @revision += 1
}
