// How a trout's body moves. The snout goes where the trout wants, and the rest trails behind it in
// the current like a flag, so a trout that holds still always faces upstream.
import math { tau }
import shading { Vec2, clamp, direction, mix, smoothstep, vec2 }
import ./channel
import ./obstacles { Obstacle }

pub const joint_count = 13

// In centimeters a second, over the ground.
const cruising_speed: F32 = 85

// The most that the spine bends at one joint, in radians.
const most_bend: F32 = 0.27

// `spine` runs from the snout to the tip of the tail. `effort` goes from 0 at rest to 1 in a
// sprint, and `stroke` is the angle that the tail has reached in its beat. `hindered` is how many
// seconds it has spent trying to get around something.
pub data Body {
  spine: [Vec2; 13],
  velocity: Vec2 = Vec2.zero(),
  effort: F32 = 0,
  stroke: F32 = 0,
  hindered: F32 = 0,
}

pub fn Body.new(snout: Vec2, length: F32) -> Body {
  var spine = [snout; 13]
  for k in 1..joint_count { spine[k] += vec2(length * F32(k) / F32(joint_count - 1), 0) }
  Body { spine }
}

pub fn Body.snout(self) -> Vec2 { @spine[0] }

pub fn Body.middle(self) -> Vec2 { @spine[5] }

pub fn Body.distance_to(self, at: Vec2) -> F32 {
  var nearest = (@snout() - at).length()
  for joint in @spine { nearest = min(nearest, (joint - at).length()) }
  nearest
}

// Heads for a goal, going around whatever is in the way, and slows down to stop there.
pub fn Body.swim_to(edit self, goal: Vec2, standing: [Obstacle], seconds: F32) {
  offset = goal - @snout()
  var wanted = offset.normalize_or_zero() * min(offset.length() * 3.2, cruising_speed)
  is_hindered =
    offset.length() > 10 and standing.any(obstacle => obstacle.distance_to(@snout()) < 24)
  @hindered = if is_hindered { @hindered + seconds } else { 0 }

  // If there seems to be no way around, as at a dam, it wriggles through underneath.
  if @hindered < 4 {
    for obstacle in standing { wanted = swerve(wanted, @snout(), obstacle) }
  }

  @velocity = @velocity.mix(wanted, seconds * 7)
  @spine[0] = channel.off_the_bank(@snout() + @velocity * seconds, 10)
}

pub fn Body.lead_to(edit self, at: Vec2, seconds: F32) {
  @velocity = (at - @snout()) / seconds
  @spine[0] = at
}

// Turns the part of a velocity that leads into an obstacle to run along its edge.
fn swerve(velocity: Vec2, at: Vec2, obstacle: Obstacle) -> Vec2 {
  gap = obstacle.distance_to(at)
  if gap > 24 { return velocity }
  outward = (at - obstacle.at).normalize() else vec2(0, 1)
  inward_speed = max(-velocity.dot(outward), 0) * smoothstep(24, 12, gap)
  around = outward.perpendicular() * F32(1).copysign(outward.cross(velocity))
  velocity + (outward + around) * inward_speed + outward * (max(8 - gap, 0) * 12)
}

// Draws the rest of the body after the snout. `water` is the current's velocity there.
pub fn Body.trail(edit self, length: F32, water: Vec2, seconds: F32) {
  // Even in slack water, a trout sculls so as to face upstream.
  drift = (water * 0.6 + vec2(48, 0)) * seconds
  var before = (@spine[2] - @spine[0] + drift).normalize() else vec2(1, 0)
  for k in 1..joint_count {
    pull = @spine[k] + drift - @spine[k - 1]
    bend = clamp(before.cross(pull).atan2(before.dot(pull)) * 0.9, -most_bend, most_bend)
    before = before.rotate(direction(bend))
    @spine[k] = @spine[k - 1] + before * (length / F32(joint_count - 1))
  }

  @effort = mix(@effort, min((@velocity - water).length() / 130, 1), seconds * 8)
  @stroke = (@stroke + (5 + @effort * 21) * seconds).floor_mod(tau)
}

// Where the snout gets to by a move, if that's turned aside from whatever it would strike.
pub fn Body.clear_step(self, move: Vec2, standing: [Obstacle]) -> Vec2 {
  clear_of(standing, @snout(), move) else @snout() + move
}

// Bends the body around whatever it has trailed into.
pub fn Body.keep_clear(edit self, standing: [Obstacle]) {
  trailed = copy @spine
  for k in 1..joint_count {
    link = trailed[k] - trailed[k - 1]
    @spine[k] = clear_of(standing, @spine[k - 1], link) else @spine[k - 1] + link
  }
}

// The end of a move that's turned as little as it has to be, to stay in open water and in view.
fn clear_of(standing: [Obstacle], from: Vec2, move: Vec2) -> Vec2? {
  for k in 0..=32 {
    to = from
      + move.rotate(direction(F32((k + 1) / 2) * (if k % 2 == 0 { tau } else { -tau }) / 32))
    if obstacles.clearance(standing, to) > 4 and 0 < to.x < channel.length { return to }
  }

  none
}
