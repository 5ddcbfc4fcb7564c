// The GPU's copy of the current, and the flecks of foam that ride on it and show where it's fast.
import gpu
import graphics { RenderPass, Texture }
import math { pi }
import shading { Quad, Rgba, Vec2, rgb, rgba, sin, smoothstep, vec2 }
import ../stream/channel
import ../stream/current { Current, Water, cell_size, columns, origin, rows }
import ./scene { Scene }
import ./shapes { dice, to_stroke }

pub fn new_texture() -> Texture { graphics.create_writable_texture(columns, rows) }

pub fn upload(texture: Texture, current: Current) {
  cells = gpu.Buffer.of(current.cells)
  texture.fill((column, row) => {
    water = try cells.items().get(row *% columns +% column)
    rgba(water.velocity.x, water.velocity.y, water.churn, 1)
  })
}

pub fn water_at(texture: Texture, at: Vec2) -> Water {
  texel = texture.sample((at - origin) / (vec2(columns, rows) * cell_size))
  Water { velocity: texel.rg(), churn: texel.b }
}

const fleck_count = 2600
const fleck_seconds: F32 = 2.6

// `age` runs from 0 to 1, and the fleck then starts again from `source`.
pub data Fleck { source: Vec2, at: Vec2, age: F32 }

pub fn new_flecks() -> gpu.Buffer<Fleck> {
  gpu.Buffer.filled_by(fleck_count, k => {
    source = channel.place(dice(k, 10) * 940 - 100, dice(k, 11) * 1.9 - 0.95)
    Fleck { source, at: source, age: dice(k, 12) }
  })
}

pub fn carry(edit flecks: gpu.Buffer<Fleck>, texture: Texture, seconds: F32) {
  flecks.each((_, edit fleck) => {
    fleck.at += water_at(texture, fleck.at).velocity * seconds
    fleck.age += seconds / fleck_seconds
    if fleck.age >= 1 { (fleck.at, fleck.age) = (fleck.source, fleck.age - 1) }
  })
}

pub fn draw(edit pass: RenderPass, flecks: gpu.Buffer<Fleck>, texture: Texture, scene: Scene) {
  pass.draw_quads(
    flecks,
    :alpha,
    fleck => fleck.quad(texture),
    (pixel, fleck) => fleck.color_at(pixel.position_2d(), texture, scene),
  )
}

// A fleck is smeared along its path, so that it's a streak in fast water and a speck in slack.
fn Fleck.tail(self, texture: Texture) -> Vec2 {
  velocity = water_at(texture, @at).velocity
  @at - velocity * (0.04 + velocity.length() * 0.0022) - vec2(0.1, 0)
}

fn Fleck.quad(self, texture: Texture) -> Quad { Quad.stroke(@tail(texture), @at, 1.5) }

fn Fleck.color_at(self, at: Vec2, texture: Texture, scene: Scene) -> Rgba {
  tail = @tail(texture)
  brightness = (0.06 + smoothstep(7, 22, (@at - tail).length()) * 0.3) * sin(@age * pi)
  rgb(0.75, 0.95, 1).with_alpha(scene.cover(to_stroke(at, tail, @at, -0.2, 0.3)) * brightness)
}
