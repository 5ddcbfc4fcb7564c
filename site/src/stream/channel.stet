// The shape of the stream. Places are in centimeters. The water runs toward greater x, and y is
// measured from about the middle of the channel.
import shading { Vec2, clamp, sin, vec2 }

// The window shows x from 0 to `length`. The water is simulated for `margin` beyond each end.
pub const length: F32 = 800
pub const margin: F32 = 80

// An insect that gets this far is washed away.
pub fn is_past_the_end(at: Vec2) -> Bool { at.x > length + margin / 2 }

pub fn middle(x: F32) -> F32 { sin(x / 140 + 0.9) * 16 }

pub fn half_width(x: F32) -> F32 { 176 + sin(x / 88 + 2) * 10 }

// This runs from -1 at one bank to 1 at the other.
pub fn across(at: Vec2) -> F32 { (at.y - middle(at.x)) / half_width(at.x) }

pub fn place(x: F32, across: F32) -> Vec2 { vec2(x, middle(x) + across * half_width(x)) }

// The distance to the nearer bank, which is negative on land.
pub fn to_bank(at: Vec2) -> F32 { half_width(at.x) - (at.y - middle(at.x)).abs() }

// The nearest place across the stream that's at least `gap` from both banks.
pub fn off_the_bank(at: Vec2, gap: F32) -> Vec2 {
  room = half_width(at.x) - gap
  vec2(at.x, clamp(at.y, middle(at.x) - room, middle(at.x) + room))
}
