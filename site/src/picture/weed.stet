// Beds of water crowfoot, whose long strands stream with the current. Each strand is a chain of
// links, which the GPU lays out by following the current from the root.
import gpu
import graphics { RenderPass, Texture }
import shading { Quad, Rgba, Vec2, noise, sin, smoothstep, srgb, vec2 }
import ./flow
import ./scene { Scene }
import ./shapes { dice }

const beds: [Vec2; _] = [
  vec2(-10, 62), vec2(150, -142), vec2(292, -122), vec2(440, 128), vec2(618, 112), vec2(672, -128),
  vec2(722, 74),
]

const strands_a_bed = 26
const links_a_strand = 10

pub data Link { root: Vec2, number: F32, length: F32, seed: F32 }

pub fn plant() -> gpu.Buffer<Link> {
  gpu.Buffer.of(List.filled_by(beds.size * strands_a_bed * links_a_strand, k => {
    strand = k / links_a_strand
    scatter = vec2(dice(strand, 0) * 30, (dice(strand, 1) - 0.5) * (6 + dice(strand, 0) * 22))
    Link {
      root: beds[strand / strands_a_bed] + scatter,
      number: F32(k % links_a_strand),
      length: 3.5 + dice(strand, 2) * 5.5,
      seed: dice(strand, 3),
    }
  }))
}

pub fn draw(edit pass: RenderPass, links: gpu.Buffer<Link>, current: Texture, scene: Scene) {
  pass.draw_quads(
    links,
    :alpha,
    link => link.quad(current, scene.time),
    (pixel, link) => link.color_at(pixel.uv),
  )
}

fn Link.quad(self, current: Texture, time: F32) -> Quad {
  var at = @root, span = Vec2.zero()
  for k in 0..links_a_strand {
    if F32(k) > @number { break }
    at += span
    sway = sin(at.x * 0.09 - time * 2.6 + @seed * 2.6) * (4 + F32(k) * 2.4)
    span = (flow.water_at(current, at).velocity + vec2(14, sway)).normalize_or_zero() * @length
  }

  Quad { center: at + span / 2, across: span * 0.54, down: span.perpendicular() * (1.7 / @length) }
}

// A strand is feathery, and is palest and thinnest at its tip.
fn Link.color_at(self, uv: Vec2) -> Rgba {
  (along, out) = ((@number + uv.x) / links_a_strand, (uv.y * 2 - 1).abs())
  fronds = noise(vec2(along * 46 - out * 3, @seed * 90))
  width = (0.3 + fronds * 0.7) * smoothstep(1.05, 0.6, along) * smoothstep(-0.2, 0.25, along)
  color = srgb(0x0b3426).mix(srgb(0x74b25e), (0.15 + along) * @seed.powi(2) + fronds * 0.08)
    * (1.15 - out * 0.7)
  color.with_alpha(smoothstep(0.1, -0.2, out - width) * 0.9)
}
