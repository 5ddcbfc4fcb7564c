// Draws each dart's path as a petal of light, which grows behind the trout and slowly fades.
import gpu
import graphics { RenderPass }
import math { pi }
import shading { Quad, Rgb, Rgba, Vec2, exp, saturate, sin, smoothstep, sqrt }
import ../stream/petals { Petal }
import ../stream/stream { Stream }
import ../stream/traces { petal_seconds }
import ./colors
import ./scene { Scene }

data Bloom { petal: Petal, color: Rgb }

pub fn draw(edit pass: RenderPass, stream: Stream, scene: Scene) {
  pass.draw_quads(
    gpu.Buffer.of(blooms_in(stream)),
    :alpha,
    bloom => bloom.quad(),
    (pixel, bloom) => bloom.color_at(pixel.position_2d(), scene),
  )
}

fn blooms_in(stream: Stream) -> List<Bloom> {
  growing = stream.trout.filter_map(trout => if trout.activity is :chasing(chase) {
    chase.petal
  } else {
    none
  })

  (stream.traces.petals + growing).map(petal => Bloom { petal, color: colors.of(petal.trout) })
}

fn Bloom.quad(self) -> Quad {
  Quad.stroke(@petal.root, @petal.tip, @petal.half_width(0.7) + 3)
}

// A dart that missed leaves only a faint outline.
fn Bloom.color_at(self, at: Vec2, scene: Scene) -> Rgba {
  (offset, length) = (at - @petal.root, max(@petal.length(), 1))
  along = offset.dot(@petal.tip - @petal.root) / (length * length)
  out = offset.dot(@petal.outward_side())
  outside = @distance(along, out.abs(), length)
  edge = scene.cover(outside.abs() - 0.22) * @traced(along, out)
  filling = if @petal.is_catch { smoothstep(1, 2, @petal.progress) } else { 0 }
  wash = scene.cover(outside) * filling * (0.03 + along * along * 0.17)

  // It's brightest when new, and dim at the root so that the trout shows through.
  freshness = (1 - @petal.age / petal_seconds) * (0.5 + 0.5 * exp(@petal.age * -0.4))
  strength = (edge * (0.45 + filling * 0.55) + wash) * freshness * smoothstep(0.05, 0.45, along)
  scene.glowing(@color * 1.25).with_alpha(saturate(strength))
}

// Near its tip the outline turns across the petal, and the distance has to allow for that slope.
fn Bloom.distance(self, along: F32, out: F32, length: F32) -> F32 {
  inside = along.clamp(0, 0.9999)
  slope = (@petal.half_width(inside) - @petal.half_width(inside - 0.01)) / (0.01 * length)
  max((out - @petal.half_width(inside)) / sqrt(1 + slope * slope), (along - 1) * length)
}

// This is 1 on the part of the outline that the trout has already swum.
fn Bloom.traced(self, along: F32, out: F32) -> F32 {
  reached = sin(@petal.progress * pi / 2)
  is_behind = if @petal.progress < 1 {
    out > 0 and along < reached
  } else {
    out > 0 or along > reached
  }

  if is_behind { 1 } else { 0 }
}
