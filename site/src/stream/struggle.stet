// How a hooked trout moves. The fight decides when it runs and when it's landed, and this fits that
// to the water, so it takes as long to land wherever it was hooked.
import shading { Vec2, direction, vec2 }
import ../rules/fight { Fight, full_line }
import ../rules/patterns { Pattern }
import ./arena
import ./body { Body }
import ./channel
import ./habitat { Habitat, Setting }
import ./pool { Pool }

// In centimeters a second.
const running_speed: F32 = 125

// In centimeters.
const near_net: F32 = 70

// `pattern` is what hooked it, and `setting` is where its lie was. `heading` is the way that it
// runs, and `turn` is 1 or -1, for the side that it turns to when that's barred.
pub data Struggle {
  pattern: Pattern,
  setting: Setting,
  pool: Frozen<Pool>,
  heading: Vec2 = vec2(0, 1),
  turn: F32 = 1,
}

pub fn Struggle.fight(edit self, edit body: Body, fight: Fight, habitat: Habitat, seconds: F32) {
  at = body.snout()
  if not fight.is_running {
    @heading = (at - @pool.berth).normalize() else @heading
    @turn = F32(1).copysign(@heading.cross(vec2(channel.length / 2, 0) - at))
  }

  move = @velocity(at, fight, seconds) * seconds
  body.lead_to(body.clear_step(move, habitat.obstacles), seconds)
  follow(edit body, fight.length, habitat, seconds)
  if fight.is_running { body.effort = 1 }
}

// It lies still, with its snout at the top of the net.
pub fn Struggle.lie_in_net(self, edit body: Body, length: Int, habitat: Habitat, seconds: F32) {
  move = (@pool.berth - body.snout()) * (seconds * 8)
  body.lead_to(body.clear_step(move, habitat.obstacles), seconds)
  follow(edit body, length, habitat, seconds)
}

fn follow(edit body: Body, length: Int, habitat: Habitat, seconds: F32) {
  body.trail(F32(length), habitat.current.velocity(body.middle()), seconds)
  body.keep_clear(habitat.obstacles)
}

fn Struggle.velocity(edit self, at: Vec2, fight: Fight, seconds: F32) -> Vec2 {
  // If it was hooked in a crevice, or where it might be hidden, it makes for open water first.
  way = @pool.way_from(at) else return (@pool.entry - at).normalize_or_zero() * running_speed
  inward = (way.toward - at).normalize_or_zero()
  if not @is_in_bounds(at) { return inward * running_speed }

  // It's drawn in by the same share of its distance as of the line.
  pull = if fight.is_held {
    inward * (way.distance * F32(fight.gain()) / F32(max(fight.line, fight.gain())) / seconds)
  } else {
    Vec2.zero()
  }

  if not fight.is_running { return pull }
  pull + @run(at, max(leash_of(fight), way.distance), seconds)
}

// How far from the net it can run, in centimeters. With little line left it has to stay close, or
// it would then be drawn in at a leap.
fn leash_of(fight: Fight) -> F32 {
  if fight.is_held { return 0 }
  min(60 + 240 * F32(fight.line) / F32(full_line(fight.length)), F32(fight.line) * 0.3)
}

// It goes straight on while it can, and otherwise turns until it can again.
fn Struggle.run(edit self, at: Vec2, leash: F32, seconds: F32) -> Vec2 {
  can_go_on = @may_run_to(at + @heading * 4, leash)
  if not can_go_on or not @may_run_to(at + @heading * 30, leash) {
    @heading = @heading.rotate(direction(@turn * 9 * seconds))
  }

  if can_go_on { @heading * running_speed } else { Vec2.zero() }
}

fn Struggle.may_run_to(self, at: Vec2, leash: F32) -> Bool {
  @is_in_bounds(at) and @pool.has(at) and @pool.way_from(at) is some(way) and way.distance <= leash
}

// It runs in the arena, or else near the net, since stones may have kept that out of the arena.
fn Struggle.is_in_bounds(self, at: Vec2) -> Bool {
  arena.has(at) or (at - @pool.berth).length() < near_net
}
