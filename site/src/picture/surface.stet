// The water's surface, and what it does to the light. The surface is drawn into a texture of its
// own, whose channels are a Surface's fields, so that ripples from many causes can be added up.
import gpu
import graphics { RenderPass, Texture }
import shading {
  Quad, Rgb, Rgba, Vec2, exp, fract, noise, rgb, rgba, saturate, sin, smoothstep, sqrt, vec2,
}
import ../stream/current { Water }
import ../stream/obstacles { Obstacle }
import ../stream/stream { Stream }
import ../stream/traces { Ring }
import ./bed
import ./flow
import ./scene { Scene }
import ./shapes { shadow_slant }
import ./stones

// `caustic` is the sunlight that the ripples focus on the bed.
pub data Surface { slope: Vec2, caustic: F32 = 0, foam: F32 = 0 }

fn Surface.to_texel(self) -> Rgba { rgba(@slope.x, @slope.y, @caustic, @foam) }

pub fn Surface.from_texel(texel: Rgba) -> Surface {
  Surface { slope: texel.rg(), caustic: texel.b, foam: texel.a }
}

pub fn draw(edit pass: RenderPass, stream: Stream, current: Texture, scene: Scene) {
  pass.fill_with_alpha(:replace, pixel => {
    at = pixel.position_2d()
    open_water(at, flow.water_at(current, at), scene.time)
  })

  pass.draw_quads(
    gpu.Buffer.of(stream.habitat.obstacles),
    :sum,
    obstacle => stones.quad(obstacle),
    (pixel, obstacle) => bow_wave(obstacle, pixel.position_2d(), scene.time).to_texel(),
  )
  pass.draw_quads(
    gpu.Buffer.of(stream.traces.rings),
    :sum,
    ring => Quad.square(ring.at, ring.size),
    (pixel, ring) => ring_wave(ring, pixel.position_2d()).to_texel(),
  )
}

const carry_seconds: F32 = 1.5

// A pattern that the current carries is soon stretched out of shape. So two patterns take turns,
// and each starts afresh while the other is showing.
fn open_water(at: Vec2, water: Water, time: F32) -> Rgba {
  phase = fract(time / carry_seconds + noise(at / 70))
  first = ripples(at - water.velocity * ((phase - 0.5) * carry_seconds), water, time)
  second = ripples(
    at + vec2(71, 37) - water.velocity * ((fract(phase + 0.5) - 0.5) * carry_seconds),
    water,
    time,
  )
  first.to_texel().mix(second.to_texel(), smoothstep(0.1, 0.9, (phase * 2 - 1).abs()))
}

fn ripples(at: Vec2, water: Water, time: F32) -> Surface {
  one = noise(at / vec2(19, 14) + vec2(time * 0.2, time * 0.5))
  other = noise(at.rotate(vec2(0.8, 0.6)) / 15 - vec2(time * 0.45, time * 0.2))
  chop = vec2(noise(at / 4.5), noise(at / 4.5 + vec2(19, 7))) - vec2(0.5, 0.5)
  bubbles = noise(at.rotate(vec2(0.6, 0.8)) / 1.7)
  roughness = 0.25 + water.velocity.length() / 110
  Surface {
    slope: vec2(one - 0.5, other - 0.5) * roughness + chop * (water.churn * 0.7),
    caustic: (1 - (one - other).abs()).powi(14) * (0.3 + roughness),
    foam: smoothstep(0.93, 1.1, bubbles * 0.7 + chop.x * 0.4 + water.churn * 0.42) * water.churn,
  }
}

// The water piles up in front of an obstacle, in ridges that sweep back on both sides.
fn bow_wave(obstacle: Obstacle, at: Vec2, time: F32) -> Surface {
  outward = (at - obstacle.at).normalize_or_zero()
  outside = max(stones.to_outline(obstacle, at), 0)
  facing = smoothstep(0.75, -0.3, outward.x)
  flicker = noise(vec2(at.x / 4 - time * 5, at.y / 3))
  ridges =
    sin(outside * (0.75 - outward.x * 0.3) + flicker * 1.6) * smoothstep(22, 0, outside) * facing
  Surface {
    slope: outward * (ridges * 0.45),
    caustic: saturate(ridges) * 0.3,
    foam: smoothstep(1.2 + flicker * 3.2 * facing, 0, outside) * (0.25 + facing * 0.5),
  }
}

// Water soaks up red light first, so the shallows are amber and the deeps are green.
fn tint(depth: F32) -> Rgb { (rgb(-2.6, -1.05, -0.72) * depth).map(exp) }

// The bed in the light that reaches it. `shade` is how much of the sun the bank keeps off. Slack
// water is drawn as if it were deeper, so that a wake stands out as a dark pool.
pub fn lit_bed(color: Rgb, at: Vec2, water: Water, surface: Surface, shade: F32) -> Rgb {
  sunlight = rgb(1.15, 1.05, 0.8) * ((0.4 + surface.caustic * 1.2) * (1 - shade))
  depth = bed.depth(at) * (1 + smoothstep(42, 8, water.velocity.length()) * 0.7)
  color * (sunlight + rgb(0.36, 0.42, 0.48)) * tint(depth) + rgb(0, 0.012, 0.016) * depth
}

// What's under the water, with the sky's reflection and the foam laid over it.
pub fn Surface.over(self, below: Rgb) -> Rgb {
  tilt = -@slope.dot(shadow_slant)
  sky = rgb(0.5, 0.75, 0.9)
    * (smoothstep(0.05, 0.5, tilt) * 0.1 + smoothstep(0.38, 0.55, tilt) * 0.15)
  (below + sky).mix(rgb(0.72, 0.92, 0.95), saturate(@foam) * 0.8)
}

fn ring_wave(ring: Ring, at: Vec2) -> Surface {
  behind_front = ring.size * sqrt(ring.age) - (at - ring.at).length()
  strength = smoothstep(0, 1.5, behind_front) * smoothstep(4 + ring.size * 0.35, 0, behind_front)
    * (1 - ring.age).powi(2)
  crest = sin(behind_front * 120 / (80 + ring.size)) * strength
  Surface {
    slope: (at - ring.at).normalize_or_zero() * (crest * 0.9),
    caustic: crest * 0.5,
    foam: saturate(crest) * 0.45,
  }
}
