// Draws the obstacles, which stand out of the water.
import gpu
import graphics { RenderPass }
import shading { Quad, Rgba, Vec2, black, noise, smoothstep, sqrt, srgb, vec2 }
import ../stream/obstacles { Obstacle }
import ./boot
import ./scene { Scene }
import ./shapes { dice, dome_light, rough, shadow_slant }

pub fn draw(edit pass: RenderPass, standing: [Obstacle], scene: Scene) {
  pass.draw_quads(
    gpu.Buffer.of(standing),
    :alpha,
    obstacle => quad(obstacle),
    (pixel, obstacle) => color_at(obstacle, pixel.position_2d(), scene),
  )
}

pub fn draw_shadows(edit pass: RenderPass, standing: [Obstacle]) {
  pass.draw_quads(
    gpu.Buffer.of(standing),
    :alpha,
    obstacle => quad(obstacle),
    (pixel, obstacle) => shadow_at(obstacle, pixel.position_2d()),
  )
}

pub fn quad(obstacle: Obstacle) -> Quad {
  Quad.square(obstacle.at, (obstacle.radius * 1.3 + 22) * nearness(obstacle))
}

// One that's falling looks larger, since it's nearer to the viewer.
fn nearness(obstacle: Obstacle) -> F32 { 1 + sqrt(obstacle.height) * 0.8 }

// The distance to the outline that's drawn, which is less regular than the circle the water meets.
pub fn to_outline(obstacle: Obstacle, at: Vec2) -> F32 {
  offset = at - obstacle.at
  if obstacle.kind == :boot { return boot.distance(offset, obstacle.id) }
  bulge = noise(offset.normalize_or_zero() * 1.05 + vec2(F32(obstacle.id) * 7.3, 2.5))
  offset.length() - obstacle.radius * (0.86 + bulge * 0.36)
}

fn shadow_at(obstacle: Obstacle, at: Vec2) -> Rgba {
  black.with_alpha(smoothstep(7, -4, to_outline(obstacle, at - shadow_slant * 12)) * 0.6)
}

fn color_at(obstacle: Obstacle, at: Vec2, scene: Scene) -> Rgba {
  offset = (at - obstacle.at) / nearness(obstacle)
  match obstacle.kind {
    :boot => boot.color_at(offset, obstacle.id, scene)
    :stone => stone_color(obstacle, obstacle.at + offset, scene)
  }
}

// A stone is dark where the water wets it, and has moss and lichen on top.
fn stone_color(stone: Obstacle, at: Vec2, scene: Scene) -> Rgba {
  (offset, outside) = (at - stone.at, to_outline(stone, at))
  grain = offset + vec2(F32(stone.id) * 31, 0)
  bumps = rough(grain / 9) - rough((grain + vec2(-0.8, -1)) / 9)
  light = 0.22
    + dome_light(offset.normalize_or_zero() * (1 + outside / stone.radius) * 0.94)
    + bumps * 1.5
  rock = srgb(0x8d8c86).mix(srgb(0xa8977c), dice(stone.id, 0)) * (0.75 + noise(grain * 1.4) * 0.4)
  lichen = smoothstep(0.72, 0.8, noise(grain / 2.6)) * 0.4
  moss = smoothstep(0.5, 0.62, rough(grain / 12 + vec2(8, 8))) * (0.6 + noise(grain * 1.1) * 0.4)
  wetness = smoothstep(-4.5, -2.5, outside + noise(grain / 4) * 2 - 1)
  color = rock.mix(srgb(0xdad8bd), lichen).mix(srgb(0x5f7d2a), moss) * (1 - wetness * 0.55)
  (color * max(light, 0.1)).with_alpha(scene.cover(outside))
}
