// Draws the arrowheads that show where a trout went when it had no lie.
import gpu
import graphics { RenderPass }
import shading { Quad, Rgb, Rgba, Vec2, smoothstep, vec2 }
import ../stream/traces { Track }
import ./colors
import ./scene { Scene }
import ./shapes { to_stroke }

data Arrow { track: Track, color: Rgb }

pub fn draw(edit pass: RenderPass, tracks: [Track], scene: Scene) {
  arrows = tracks.map(track => Arrow { track, color: colors.of(track.trout) })
  pass.draw_quads(
    gpu.Buffer.of(arrows),
    :alpha,
    arrow => arrow.quad(),
    (pixel, arrow) => arrow.color_at(pixel.position_2d(), scene),
  )
}

fn Arrow.quad(self) -> Quad { Quad.square(@track.at, 8) }

fn Arrow.color_at(self, at: Vec2, scene: Scene) -> Rgba {
  offset = at - @track.at
  half = vec2(offset.dot(@track.heading), offset.cross(@track.heading).abs())
  cover = scene.cover(to_stroke(half, vec2(2, 0), vec2(-2.5, 4), 1.1, 0.6))
  scene.glowing(@color * 1.3).with_alpha(cover * smoothstep(1, 0.4, @track.age))
}
