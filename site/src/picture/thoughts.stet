// Shows what the followed trout is thinking: how far it will go, and what it makes of each insect.
import gpu
import graphics { RenderPass }
import shading { Quad, Rgb, Rgba, Vec2, sin, smoothstep, srgb, white }
import ../rules/darts { Verdict }
import ../stream/foraging
import ../stream/stream { Stream }
import ../stream/trout { Trout }
import ./colors
import ./scene { Scene }

// `dashes` is how many go around it, or 0 for an unbroken line.
pub data Circle { at: Vec2, radius: F32, color: Rgb, dashes: F32 = 0 }

table color_of(verdict: Verdict) -> Rgb {
  :worth_chasing => srgb(0x62ff7a)
  :not_worth_it  => srgb(0xff5a4a)
  :out_of_reach  => srgb(0xa8b8c0)
}

pub fn draw(edit pass: RenderPass, stream: Stream, followed: Int?, scene: Scene) {
  trout = stream.trout.first_where(one => one.id == followed) else return
  pass.draw_quads(
    gpu.Buffer.of(circles(stream, trout)),
    :alpha,
    circle => circle.quad(),
    (pixel, circle) => circle.color_at(pixel.position_2d(), scene),
  )
}

pub fn circles(stream: Stream, trout: Trout) -> List<Circle> {
  var found: List<Circle> = [
    Circle { at: trout.body.middle(), radius: F32(trout.length) * 0.62, color: white },
  ]
  home = stream.habitat.home_of(trout.id) else return found
  found.push(Circle {
    at: home.at,
    radius: F32(darts.reach(trout.length)),
    color: colors.of(trout.id),
    dashes: 44,
  })

  // A fly that it refuses gets no ring, and its card says why.
  fly = trout.tempting(stream.rod, stream.hour().hatch)
  for (prey, insect) in foraging.in_sight(home.at, stream.ledger.drift, fly: fly) {
    meetings = foraging.foresee(home.at, prey, insect, stream.habitat)
    verdict = foraging.best_verdict(meetings, trout.length, stream.ledger.reserve(trout.id))
    found.push(Circle {
      at: insect.at,
      radius: if prey is :fly(_) { 13 } else { 8 },
      color: color_of(verdict),
      dashes: if verdict == :out_of_reach { 8 } else { 0 },
    })
  }

  found
}

fn Circle.quad(self) -> Quad { Quad.square(@at, @radius + 3) }

fn Circle.color_at(self, at: Vec2, scene: Scene) -> Rgba {
  offset = at - @at
  dash = smoothstep(-0.5, -0.1, sin(offset.y.atan2(offset.x + 0.001) * @dashes))
  scene.glowing(@color).with_alpha(scene.cover((offset.length() - @radius).abs() - 0.8) * dash)
}
