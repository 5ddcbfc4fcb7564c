// Finds the resting places that the current offers, and keeps track of the food that passes each.

import shading { Vec2, mix, saturate, vec2 }
import ../rules/darts { Length }
import ../rules/drift { Drift }
import ../rules/tenancy { Spot }
import ./channel
import ./current { Current }
import ./obstacles { Obstacle }

const most_lies = 22
pub const middling_length = 42

// No trout would try to rest in faster water than this, in centimeters a second.
const fastest_rest: F32 = 40

// A lie that shifts by less than this, when the current changes, is still the same lie.
const same_lie: F32 = 38

// `speed` is the current's. `promise` is the energy that it looks as if a trout could catch there
// each second, and `food` is what has really been on offer lately, after those upstream have fed.
pub data Lie { id: Int, at: Vec2, speed: F32, promise: F32, food: F32 }

// The energy that a trout uses in a second, to swim at this speed through the water.
pub fn swimming_cost(length: Length, speed: F32) -> F32 {
  (F32(length) / middling_length).powi(2) * (4 + speed * speed / 62)
}

// What a trout would gain here each second, if this much food were on offer.
pub fn Lie.profit(self, length: Length, food: F32) -> F32 { food - swimming_cost(length, @speed) }

pub fn Lie.spot(self) -> Spot {
  Spot { x: @at.x.to_int_clamped(-10_000, 10_000), y: @at.y.to_int_clamped(-10_000, 10_000) }
}

// No two of these crowd each other.
pub spec fn are_spaced(lies: [Lie]) -> Bool {
  every later in 0..lies.size {
    every earlier in 0..later { tenancy.are_apart(lies[later].spot(), lies[earlier].spot()) }
  }
}

// The lie that a place counts as, if there is one.
pub fn lie_at(lies: [Lie], at: Vec2) -> Lie? {
  lies.first_where(lie => (lie.at - at).length() < same_lie)
}

// The most promising places that don't crowd each other. Those that are new get ids from `next_id`.
pub fn survey(
  current: Current,
  standing: [Obstacle],
  known: [Lie],
  edit next_id: Int,
) -> List<Lie> {
  claim are_spaced(result)

  var found = List<Lie>()
  for place in candidates(current, standing)
      .sorted_by(lie => -lie.profit(middling_length, lie.promise)) {
    if found.size == most_lies { break }
    if not found.all(other => tenancy.are_apart(place.spot(), other.spot())) { continue }
    if lie_at(known, place.at) is some(before) {
      found.push(Lie { ..place, id: before.id, food: before.food })
    } else {
      found.push(Lie { ..place, id: next_id })
      next_id += 1
    }
  }

  found
}

fn candidates(current: Current, standing: [Obstacle]) -> List<Lie> {
  var found = List<Lie>()
  for x in 50..770 by 10 {
    for y in -200..200 by 8 {
      at = vec2(F32(x), F32(y))
      if current.speed(at) > fastest_rest or not has_room(standing, at) { continue }
      promise = promise_at(current, at)
      found.push(Lie { id: 0, at, speed: speed_over_body(current, at), promise, food: promise })
    }
  }

  found
}

// A place is where a trout's head would be, so it needs the most room downstream.
fn has_room(standing: [Obstacle], at: Vec2) -> Bool {
  obstacles.clearance(standing, at) > 24 and obstacles.clearance(standing, at + vec2(30, 0)) > 16
}

// A trout sways as it holds, so it feels the water on both sides.
pub fn speed_over_body(current: Current, at: Vec2) -> F32 {
  (
    current.speed(at + vec2(0, -14)) + current.speed(at + vec2(16, 0))
      + current.speed(at + vec2(0, 14))
  ) / 3
}

// The more water that passes within a short dart, the more insects it should bring. But the farther
// downstream it is, the more of them will have been eaten.
fn promise_at(current: Current, at: Vec2) -> F32 {
  var total: F32 = 0
  for k in -4..=4 { total += current.speed(at + vec2(0, F32(k) * 17)) }
  total / 9 * mix(0.9, 0.45, at.x / channel.length)
}

// Counts the insects that are just coming within reach, as part of a running mean.
pub fn Lie.watch(edit self, drift: Drift, current: Current, seconds: F32) {
  var passing: F32 = 0
  for _, insect in drift.insects {
    offset = insect.at - @at
    if not (-85 < offset.x < -45) { continue }

    // A dart uses up some of its morsel, and more of one that's far to the side.
    gain = F32(insect.species.worth) * 0.55 * saturate(1 - (offset.y / 78).powi(2))
    passing += gain * current.velocity(insect.at).x / 40
  }

  @food = mix(@food, passing, seconds / 30)
}
