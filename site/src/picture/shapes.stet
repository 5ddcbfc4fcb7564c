// Small formulas that several shaders share.
import shading { Vec2, Vec3, mix, noise, random, saturate, sqrt, vec2, vec3 }

// The direction of the sun, which is upstream and over the far bank. z is up.
pub const sunward = vec3(-0.42, -0.52, 0.74)

// How far a shadow falls from something that's one centimeter above the ground.
pub const shadow_slant = vec2(0.5, 0.65)

// One of sixteen random numbers from 0 to 1 that belong to a seed.
pub fn dice(seed: Int, which: Int) -> F32 { random(seed *% 16 +% which) }

// Noise at three scales, from 0 to 1. The finer ones are turned, to hide the noise's grid.
pub fn rough(at: Vec2) -> F32 {
  noise(at) * 0.57
    + noise(at.rotate(vec2(1.7, 1.3))) * 0.28
    + noise(at.rotate(vec2(-2.1, 4.2))) * 0.15
}

// The distance to a line with round ends, whose radius changes evenly along it.
pub fn to_stroke(at: Vec2, from: Vec2, to: Vec2, from_radius: F32, to_radius: F32) -> F32 {
  along = saturate((at - from).dot(to - from) / max((to - from).length_squared(), 0.0001))
  (at - from.mix(to, along)).length() - mix(from_radius, to_radius, along)
}

// How squarely the sun strikes a dome of radius 1, at this offset from its center.
pub fn dome_light(offset: Vec2) -> F32 {
  saturate(Vec3.of(offset, sqrt(max(1 - offset.length_squared(), 0))).dot(sunward))
}

// The distance to a box with round corners. `half` is half of its width and height.
pub fn to_box(at: Vec2, center: Vec2, half: Vec2, rounding: F32) -> F32 {
  beyond = (at - center).abs() - half + vec2(rounding, rounding)
  beyond.max(Vec2.zero()).length() + min(max(beyond.x, beyond.y), 0) - rounding
}

// Joins two shapes' distances, and fills the corner between them over about `width`.
pub fn soft_min(a: F32, b: F32, width: F32) -> F32 {
  min(a, b) - saturate(1 - (a - b).abs() / width).powi(2) * width / 4
}
