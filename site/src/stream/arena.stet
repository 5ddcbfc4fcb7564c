// The part of the stream that's kept for a fight, because the page's controls leave it clear. The
// stream runs alike in every window, so these figures are fixed, in centimeters. A page test checks
// that the toolbar and the card keep out of it.
import shading { Vec2 }
import ./channel

// On a phone that's held upright, the title and the news are above the first of these, and the
// toolbar is below the second, with room for a trout's body to trail beyond its snout.
const upstream_end: F32 = 200
const downstream_end: F32 = 600

// In a window that's wider than it's tall, the toolbar lies along the near bank, beyond this.
const near_side: F32 = 85

// The best place for the net, which is halfway along the far bank.
pub const best_berth = channel.place(385, -0.8)

pub fn has(at: Vec2) -> Bool { upstream_end < at.x < downstream_end and at.y < near_side }
