// The bed of the stream: sand, with thousands of pebbles. It never changes, so it's drawn once.
import gpu
import graphics { RenderPass }
import math { tau }
import shading { Quad, Rgb, Rgba, Vec2, black, direction, noise, saturate, smoothstep, srgb, vec2 }
import ../stream/channel
import ./shapes { dice, dome_light, rough, shadow_slant }
import ./viewport { Viewport }

const pebble_count = 15_000

data Pebble { at: Vec2, radius: F32, angle: F32, color: Rgb }

pub fn draw(edit pass: RenderPass, viewport: Viewport) {
  pass.fill(pixel => sand(pixel.position_2d()))
  pass.draw_quads(
    gpu.Buffer.filled_by(pebble_count, k => Pebble(k)),
    :alpha,
    pebble => Quad.square(pebble.at, pebble.radius * 1.7),
    (pixel, pebble) => pebble.color_at(pixel.position_2d(), viewport),
  )
}

// How deep the water is, from 0 at the banks to about 1 in the deepest hollows.
pub fn depth(at: Vec2) -> F32 {
  shelf = smoothstep(-12, 70, channel.to_bank(at) + noise(at / 45) * 22 - 11)
  shelf * (0.7 + noise(at / vec2(190, 110) + vec2(3, 7)) * 0.42)
}

fn sand(at: Vec2) -> Rgb {
  ripples = (at.x * 0.75 + rough(at / 26) * 12).sin() * 0.05
  srgb(0x9c8862).mix(srgb(0xc2ae82), rough(at / 30)) * (0.8 + noise(at * 1.9) * 0.25 + ripples)
}

// The later pebbles are larger, and lie on the others. None lie on the bars of bare sand.
fn Pebble.new(k: Int) -> Pebble {
  at = channel.place(dice(k, 0) * 900 - 50, dice(k, 1) * 2.2 - 1.1)
  gravel = smoothstep(0.24, 0.46, rough(at / vec2(150, 62) + vec2(5, 2)) + dice(k, 2) * 0.14 - 0.07)
  size = 1.5 + dice(k, 3) * 1.9 + (F32(k) / pebble_count).powi(26) * dice(k, 4) * 7
  warm = srgb(0xb59a6c).mix(srgb(0xa06c48), dice(k, 5).powi(3))
  cool = srgb(0x77796f).mix(srgb(0xcfc6ad), dice(k, 6).powi(2))
  color = warm.mix(cool, smoothstep(0.3, 0.7, dice(k, 7))) * (0.7 + dice(k, 8) * 0.4)
  Pebble {
    at,
    radius: if gravel > 0.4 { size * gravel } else { 0 },
    angle: dice(k, 9) * tau,
    color,
  }
}

// This is 1 on the pebble's outline, which is a slightly uneven oval.
fn Pebble.extent(self, at: Vec2) -> F32 {
  offset = (at - @at).rotate(direction(@angle)) / max(@radius, 0.01)
  (offset * vec2(1, 1.35)).length() + (noise(offset * 1.1 + @at) - 0.5) * 0.3
}

fn Pebble.color_at(self, at: Vec2, viewport: Viewport) -> Rgba {
  cover = viewport.cover((@extent(at) - 1) * @radius)
  shadow = smoothstep(1.35, 0.8, @extent(at - shadow_slant * (@radius * 0.3))) * 0.42
  light = 0.5 + dome_light((at - @at) / max(@radius, 0.01) * 0.9) * 0.62
  alpha = saturate(cover + shadow * (1 - cover))
  black.mix(@color * (light * (0.88 + noise(at * 1.3) * 0.24)), cover / max(alpha, 0.001))
    .with_alpha(alpha)
}
