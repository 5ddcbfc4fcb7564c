// The whole world. It knows nothing of the page or the GPU.
import random { Rng }
import ../rules/drift { Insect }
import ../rules/ledger { Ledger }

import shading { Vec2 }
import ./day
import ./insects
import ./rings { Ring }
import ./current { Current }
import ./obstacles { Obstacle }

pub const steps_a_second = 60
pub const step_seconds: F32 = 1.0 / 60.0

// `revision` counts the changes to the current, so that a copy can tell when it's out of date.
pub type Stream {
  pub readonly steps: Int = 0,
  pub readonly obstacles: List<Obstacle>,
  pub readonly current: Current,
  pub readonly revision: Int = 0,
  pub readonly ledger: Ledger = Ledger(),
  pub readonly rings: List<Ring> = [],
  rng: Rng,
}

pub fn Stream.new(take standing: List<Obstacle>, seed: Int = 1) -> Stream {
  Stream { current: Current(standing), obstacles: standing, rng: random.new(seed) }
}

// The stream as a visitor first finds it, when it has been running for a while.
pub fn Stream.opening() -> Stream {
  var stream = Stream(obstacles.opening())
  stream.run_for(20)
  stream
}

// In seconds.
pub fn Stream.time(self) -> F64 { F64(@steps) / steps_a_second }

pub fn Stream.step(edit self) {
  @steps += 1
  insects.hatch(edit @ledger, edit @rng, day.hour_at(@time()), step_seconds)
  insects.carry(edit @ledger, @current, @time(), step_seconds)
  rings.spread(edit @rings, @current, step_seconds)
}

pub fn Stream.run_for(edit self, seconds: Int) {
  for _ in 0..seconds * steps_a_second { @step() }
}

// Throws flies around a place. Those that miss the water are never part of the drift.
pub fn Stream.scatter(edit self, center: Vec2, count: Int) {
  for _ in 0..count {
    at = insects.near(center, 8 + F32(count) * 3, edit @rng)
    is_on_water = obstacles.clearance(@obstacles, at) > 0
    if is_on_water and insects.add(edit @ledger, Insect { species: :bluebottle, at }) {
      @rings.push(Ring { at, size: 14 })
    }
  }
}

// The topmost one that's at this place, or very near it.
pub fn Stream.obstacle_at(self, at: Vec2) -> Obstacle? {
  @obstacles.last_where(obstacle => obstacle.distance_to(at) < 6)
}

pub fn Stream.move_obstacle(edit self, id: Int, to: Vec2) {
  for edit obstacle in @obstacles {
    if obstacle.id == id { obstacle.move_to(to) }
  }

  @reflow()
}

fn Stream.reflow(edit self) {
  @current = Current(@obstacles)
  @revision += 1
}
