// The meadow on both sides, whose grass hangs out over the water. It's drawn once.
import gpu
import graphics { RenderPass }
import math { tau }
import shading { Quad, Rgb, Rgba, Vec2, direction, noise, sign, smoothstep, srgb, vec2 }
import ../stream/channel
import ./shapes { dice, rough, to_stroke }
import ./viewport { Viewport }

const blades_per_tuft = 14

data Blade { root: Vec2, tip: Vec2, color: Rgb }
data Blossom { at: Vec2, radius: F32, color: Rgb }

pub fn draw(edit pass: RenderPass, viewport: Viewport) {
  // The meadow is as wide as the window needs, and as thickly grown at any width.
  width = max(viewport.camera.size.y / 2 - 140, 30)
  tufts = (width * 26).to_int_clamped(1, 10_000)
  pass.fill_with_alpha(:alpha, pixel => earth(pixel.position_2d()))
  pass.draw_quads(
    gpu.Buffer.filled_by(tufts * blades_per_tuft, k => Blade(k, width)),
    :alpha,
    blade => Quad.stroke(blade.root, blade.tip, 3),
    (pixel, blade) => blade.color_at(pixel.position_2d(), pixel.uv.x, viewport),
  )
  pass.draw_quads(
    gpu.Buffer.filled_by(tufts / 2 + 1, k => Blossom(k, width)),
    :alpha,
    blossom => Quad.square(blossom.at, blossom.radius + 1),
    (pixel, blossom) => blossom.color_at(pixel.position_2d(), viewport),
  )
}

fn earth(at: Vec2) -> Rgba {
  inland = rough(at / 22) * 16 - 12 - channel.to_bank(at)
  srgb(0x3a2f1c)
    .mix(srgb(0x1f3816), smoothstep(2, 14, inland))
    .with_alpha(smoothstep(-3, 3, inland))
}

// A random place on either bank, up to `width` from the water.
fn on_land(seed: Int, width: F32) -> Vec2 {
  (x, side) = (dice(seed, 0) * 920 - 60, sign(dice(seed, 1) - 0.5))
  edge = channel.place(x, side)
  edge + vec2(0, side * (dice(seed, 2) * width + noise(edge / 30) * 16))
}

fn Blade.new(k: Int, width: F32) -> Blade {
  tuft = k / blades_per_tuft
  root = on_land(tuft, width)
  lushness = rough(root / 60)
  lean = direction(dice(k, 3) * tau) + vec2(0.45, sign(root.y) * -0.3)
  green =
    srgb(0x33682c).mix(srgb(0x9db648), smoothstep(0.25, 0.8, lushness + dice(tuft, 4) * 0.3 - 0.15))
  Blade {
    root,
    tip: root + lean * ((5 + dice(k, 5) * 9) * (0.7 + dice(tuft, 6).powi(4) * 0.9)),
    color: green * (0.6 + dice(k, 7) * 0.6),
  }
}

// A blade curves a little, and is darkest near its root, where the others shade it.
fn Blade.color_at(self, at: Vec2, along: F32, viewport: Viewport) -> Rgba {
  bend = (@tip - @root).perpendicular().normalize_or_zero() * (along * (1 - along) * 6)
  cover = viewport.cover(to_stroke(at + bend, @root, @tip, 0.95, 0.1))
  (@color * (0.25 + along * 1.05)).with_alpha(cover)
}

// Buttercups, daisies and forget-me-nots grow in patches.
fn Blossom.new(k: Int, width: F32) -> Blossom {
  at = on_land(k +% 50_000, width)
  kind = noise(at / 70 + vec2(9, 4))
  color = if kind < 0.4 {
    srgb(0xf6cf3a)
  } else if kind < 0.68 {
    srgb(0xf4f0e2)
  } else {
    srgb(0x9db8f5)
  }

  Blossom { at, radius: if noise(at / 34) > 0.6 { 1.5 + dice(k, 8) * 1.2 } else { 0 }, color }
}

fn Blossom.color_at(self, at: Vec2, viewport: Viewport) -> Rgba? {
  if @radius == 0 { return none }
  offset = at - @at
  petals = 0.82 + (offset.y.atan2(offset.x + 0.001) * 5 + @at.x).cos() * 0.18
  color = srgb(0xe0a020).mix(@color, smoothstep(0.2, 0.4, offset.length() / @radius))
  color.with_alpha(viewport.cover(offset.length() - @radius * petals))
}
