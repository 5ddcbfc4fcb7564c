// Fireflies, which wander along the banks at night. The time alone says where each one is.
import gpu
import graphics { RenderPass }
import shading { Quad, Vec2, exp, noise, rgb, sign, sin, smoothstep, vec2 }
import ../stream/channel
import ./scene { Scene }
import ./shapes { dice }

const count = 60
const halo: F32 = 12

pub data Firefly { at: Vec2, brightness: F32 }

pub fn swarm(scene: Scene) -> List<Firefly> {
  List.filled_by(count, k => {
    perch = channel.place(dice(k, 13) * channel.length, sign(dice(k, 14) - 0.5) * 1.12)
    wander =
      vec2(noise(vec2(scene.time * 0.2, F32(k) * 3)), noise(vec2(F32(k) * 3, scene.time * 0.17)))
    blink = smoothstep(-0.2, 0.9, sin(scene.time * (0.9 + dice(k, 15)) + F32(k)))
    Firefly { at: perch + (wander - vec2(0.5, 0.5)) * 90, brightness: blink * scene.night }
  })
}

pub fn draw(edit pass: RenderPass, scene: Scene) {
  pass.draw_quads(
    gpu.Buffer.of(swarm(scene)),
    :add,
    firefly => Quad.square(firefly.at, halo),
    (pixel, firefly) => {
      distance = (pixel.position_2d() - firefly.at).length()
      glow = exp(distance * distance * -0.4) * 2 + smoothstep(halo, 0, distance).powi(3) * 0.25
      (scene.glowing(rgb(0.85, 1, 0.25)) * glow).with_alpha(firefly.brightness)
    },
  )
}
