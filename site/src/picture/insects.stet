// Draws the insects, much larger than life. Each has a body and two pairs of wings, and rests in a
// bright dimple.
import gpu
import graphics { RenderPass }
import shading { Quad, Rgb, Rgba, Vec2, direction, sin, smoothstep, srgb, vec2 }
import ../rules/drift { Drift, Species }
import ./scene { Scene }
import ./shapes { dice, to_stroke }

pub table size_of(species: Species) -> F32 {
  :midge      => 1.7
  :olive      => 2.7
  :sedge      => 3.4
  :bluebottle => 3.6
  :mayfly     => 4.6
}

pub table color_of(species: Species) -> Rgb {
  :midge      => srgb(0xf0f4f0)
  :olive      => srgb(0xdcec8c)
  :sedge      => srgb(0xffb668)
  :bluebottle => srgb(0x8cd4ff)
  :mayfly     => srgb(0xfff2c0)
}

// One insect, as the GPU draws it.
data Sprite { at: Vec2, size: F32, color: Rgb, seed: F32 }

pub fn draw(edit pass: RenderPass, drift: Drift, scene: Scene) {
  pass.draw_quads(
    gpu.Buffer.of(sprites_of(drift)),
    :alpha,
    sprite => sprite.quad(),
    (pixel, sprite) => sprite.color_at(pixel.position_2d(), scene),
  )
}

fn sprites_of(drift: Drift) -> List<Sprite> {
  // There's one for each insect that's adrift, where that is, and none for any that has gone.
  claim identical(result.map(sprite => sprite.at), drift.insects.values().map(insect => insect.at))

  drift.insects.map((serial, insect) => Sprite {
    at: insect.at,
    size: size_of(insect.species),
    color: color_of(insect.species),
    seed: dice(serial, 0),
  })
}

fn Sprite.quad(self) -> Quad { Quad.square(@at, @size * 2.4) }

fn Sprite.color_at(self, at: Vec2, scene: Scene) -> Rgba {
  turned = (at - @at).rotate(direction(@seed * 60 + sin(scene.time * 0.9 + @seed * 90))) / @size
  half = vec2(turned.x, turned.y.abs())

  // It flutters in bursts.
  beat =
    sin(scene.time * 34 + @seed * 50) * smoothstep(0.3, 0.9, sin(scene.time * 1.3 + @seed * 200))
  fore_wing = to_stroke(half, vec2(0.2, 0), direction(1.75 + beat * 0.3) * 0.92, 0.08, 0.33)
  hind_wing = to_stroke(half, Vec2.zero(), direction(2.45 + beat * 0.2) * 0.68, 0.05, 0.2)
  wings = scene.cover(min(fore_wing, hind_wing) * @size)
  body = scene.cover(to_stroke(half, vec2(0.5, 0), vec2(-1.2, 0), 0.2, 0.06) * @size)
  dimple = smoothstep(2.3, 0, half.length()).powi(2) * 0.3
  scene.glowing(@color * (1.1 - body * 0.65)).with_alpha(max(max(wings * 0.92, body), dimple))
}
