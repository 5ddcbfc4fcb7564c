// The old boot, which lies on its side. Its own coordinates have the toe to the right and the sole
// at the bottom.
import shading {
  Rgb, Rgba, Vec2, Vec3, direction, fract, noise, saturate, sin, smoothstep, srgb, vec2,
}
import ./scene { Scene }
import ./shapes { rough, soft_min, sunward, to_box, to_stroke }

// The laces run up the instep between these two points.
const lacing_bottom = vec2(12, 3.5)
const lacing_top = vec2(-1, -25)

// Each boot lies at its own angle.
fn to_own(offset: Vec2, id: Int) -> Vec2 {
  offset.rotate(direction(0.42 + F32(id) * 2.1)) + vec2(1, 2)
}

fn to_leather(at: Vec2) -> F32 {
  shaft = to_box(at.rotate(direction(0.06)), vec2(-12, -8), vec2(12.5, 22), 3)
  foot = to_stroke(at, vec2(-15, 10), vec2(26, 12), 11.5, 9.5)
  max(soft_min(shaft, foot, 13), at.y - 20)
}

fn to_sole(at: Vec2) -> F32 {
  // The toe has curled up with age.
  bent = at + vec2(0, smoothstep(14, 44, at.x) * 4)
  tread = smoothstep(-0.4, 0.4, sin(at.x * 1.5)) * smoothstep(0, 3, at.x) * 0.9
  min(
    to_box(bent, vec2(5.5, 21.2 + tread), vec2(32, 2.6 + tread), 1.5),
    to_box(bent, vec2(-17, 24), vec2(9, 5), 1.5),
  )
}

// The distance to the boot's outline, from a point that's this far from its middle.
pub fn distance(offset: Vec2, id: Int) -> F32 {
  at = to_own(offset, id)
  min(to_leather(at), to_sole(at))
}

pub fn color_at(offset: Vec2, id: Int, scene: Scene) -> Rgba {
  at = to_own(offset, id)
  sole = srgb(0x2c2622).mix(srgb(0x8a7250), smoothstep(1.2, 0.4, to_leather(at).abs() - 0.3))
  body = leather(at).mix(sole, scene.cover(to_sole(at))) * relief(offset, id)
  lace = scene.cover(min(to_lacing(at), to_loose_lace(offset, id, scene.time)))
  body.mix(srgb(0xe6d7a8), lace).with_alpha(max(scene.cover(distance(offset, id)), lace))
}

// The leather bulges from its outline, and is creased at the ankle.
fn height(offset: Vec2, id: Int) -> F32 {
  at = to_own(offset, id)
  creases = sin(at.y * 0.75 + noise(at / 7) * 5 + at.x * 0.2)
    * smoothstep(15, 3, (at - vec2(-8, -2)).length())
  (1 - (1 - saturate(-distance(offset, id) / 9)).powi(2)) * 6 + creases * 0.55
}

fn relief(offset: Vec2, id: Int) -> F32 {
  here = height(offset, id)
  slope = vec2(here - height(offset + vec2(0.5, 0), id), here - height(offset + vec2(0, 0.5), id))
  facing = saturate(Vec3.of(slope * 2, 1).normalize_or_zero().dot(sunward))
  0.25 + facing * 1.05 + facing.powi(24) * 0.6
}

fn leather(at: Vec2) -> Rgb {
  // The toe cap, the heel and the collar are darker pieces, which are stitched on.
  to_trim =
    min(min((at - vec2(36, 15)).length() - 15, (at - vec2(-27, 19)).length() - 17), at.y + 24.5)
  hide =
    srgb(0x7d4524).mix(srgb(0xb97a42), rough(at / 9)) * (1 - smoothstep(0.4, -0.4, to_trim) * 0.45)
  stitches = smoothstep(0.55, 0.2, (to_trim - 1.4).abs())
    * smoothstep(0.3, 0.5, fract((at.x + at.y * 1.3) / 2.6))
  tongue = smoothstep(5.4, 4.6, to_stroke(at, lacing_bottom, lacing_top, 0, 0))
  opening = smoothstep(1.1, 0.9, ((at - vec2(-13.5, -29)) / vec2(10.5, 2.8)).length())
  moss = smoothstep(0.6, 0.75, rough(at / 6 + vec2(4, 1)) + smoothstep(-5, -26, at.x) * 0.16)
  hide
    .mix(srgb(0xd9c08a), stitches * 0.8)
    .mix(srgb(0x3f2414), tongue * 0.75)
    .mix(srgb(0x66802c), moss * 0.8)
    .mix(srgb(0x0d0806), opening)
}

// Five turns of the lace, each of which ends at an eyelet.
fn to_lacing(at: Vec2) -> F32 {
  var nearest: F32 = 99
  for turn in 0..5 {
    along = F32(turn) / 4.4
    front = lacing_bottom.mix(lacing_top, along) - vec2(sin(along * 3.1) * 2.6, 0)
    eyelet = front + vec2(-5.6, 2.6 - along * 2)
    nearest =
      min(nearest, min(to_stroke(at, front, eyelet, 0.55, 0.55), (at - eyelet).length() - 1.1))
  }

  nearest
}

// The end of the lace has come undone, and trails in the current.
fn to_loose_lace(offset: Vec2, id: Int, time: F32) -> F32 {
  knot = (lacing_top - vec2(1, 2)).rotate(direction(-0.42 - F32(id) * 2.1))
  at = offset - knot
  wave = sin(at.x * 0.17 - time * 4) * at.x * 0.075 - at.x * 0.12
  max((at.y - wave).abs() - 0.55, max(-at.x, at.x - 46))
}
