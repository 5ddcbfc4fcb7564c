// Draws the trout. Each is a ribbon that follows its spine, from which the shader cuts its shape.
import gpu
import graphics { RenderPass }
import shading {
  Rgb, Rgba, Vec2, Vec4, black, direction, floor, random, saturate, sin, smoothstep, sqrt, srgb,
  vec2,
}
import ../stream/body { joint_count }
import ../stream/trout { Trout }
import ./colors
import ./scene { Scene }
import ./shapes { dome_light, rough, shadow_slant, to_stroke }

// Half of the ribbon's width, as a share of the trout's length.
const ribbon: F32 = 0.24

// A line across the ribbon at one joint. `side` points across it, and `spread` is the angle of the
// fins behind the gills.
data Rib { at: Vec2, side: Vec2, length: F32, spread: F32, seed: F32, color: Rgb }

// A point on the ribbon. `at` is in body lengths, back from the snout and out from the spine.
data Skin { at: Vec2, rib: Rib }

fn ribs_of(trout: Trout) -> List<Rib> {
  spine = List.filled_by(joint_count, k => beating_joint(trout, k))
  List.filled_by(joint_count, k => Rib {
    at: spine[k],
    side: side_at(spine, k),
    length: F32(trout.length),
    spread: 0.95 - trout.body.effort * 0.6 + sin(trout.body.stroke) * 0.1,
    seed: random(trout.id),
    color: colors.of(trout.id),
  })
}

fn side_at(spine: [Vec2], k: Int) -> Vec2 {
  (spine[min(k + 1, joint_count - 1)] - spine[max(k - 1, 0)]).normalize_or_zero().perpendicular()
}

// A wave runs down the body, and grows toward the tail.
fn beating_joint(trout: Trout, k: Int) -> Vec2 {
  along = F32(k) / F32(joint_count - 1)
  swing =
    sin(trout.body.stroke - along * 5.2) * (0.1 + along * along) * (0.03 + trout.body.effort * 0.06)
  trout.body.spine[k] + side_at(trout.body.spine, k) * (swing * F32(trout.length))
}

pub fn draw(edit pass: RenderPass, school: [Trout], scene: Scene) {
  ribs = gpu.Buffer.of(school.flat_map(ribs_of))
  (corners, count) = (joint_count * 2, school.size)
  pass.draw(
    :triangle_strip,
    corners,
    count,
    :alpha,
    (number, fish) => corner(ribs, number, fish, shadow_slant * 11, scene),
    (_, skin, _) => black.with_alpha(
      smoothstep(0.05, -0.035, min(to_body(skin.at), to_fins(skin))) * 0.5
    ),
  )
  pass.draw(
    :triangle_strip,
    corners,
    count,
    :alpha,
    (number, fish) => corner(ribs, number, fish, Vec2.zero(), scene),
    (_, skin, _) => skin.color(scene),
  )
}

fn corner(
  ribs: gpu.Buffer<Rib>,
  number: Size,
  fish: Size,
  shift: Vec2,
  scene: Scene,
) -> (Vec4, Skin)? {
  rib = try ribs.items().get(fish *% joint_count +% number / 2)
  out = if number % 2 == 0 { -ribbon } else { ribbon }
  at = rib.at + rib.side * (out * rib.length) + shift
  (
    scene.viewport.camera.project(at),
    Skin { at: vec2(F32(number / 2) / F32(joint_count - 1), out), rib },
  )
}

// The body is widest behind the gills, and narrows to the wrist of the tail.
fn half_width(along: F32) -> F32 {
  head = sqrt(saturate(1 - (1 - saturate((along - 0.01) / 0.3)).powi(2)))
  head * (0.026 + 0.08 * smoothstep(0.92, 0.26, along))
}

fn to_body(at: Vec2) -> F32 {
  max(at.y.abs() - half_width(at.x), max(0.012 - at.x, at.x - 0.88))
}

fn to_fins(skin: Skin) -> F32 {
  at = vec2(skin.at.x, skin.at.y.abs())
  (shoulder, hip) = (vec2(0.22, 0.075), vec2(0.5, 0.06))
  pectoral = to_stroke(at, shoulder, shoulder + direction(skin.rib.spread) * 0.11, 0.012, 0.03)
  pelvic = to_stroke(at, hip, hip + direction(skin.rib.spread * 0.75) * 0.08, 0.008, 0.02)
  tail = max(at.y - 0.018 - (at.x - 0.8) * 0.46, max(0.8 - at.x, at.x - 0.955 - at.y * 0.35))
  min(min(pectoral, pelvic), tail)
}

fn Skin.color(self, scene: Scene) -> Rgba {
  body = scene.cover(to_body(@at) * @rib.length) * smoothstep(0.88, 0.82, @at.x)
  fins = scene.cover(to_fins(self) * @rib.length)
  rays = 0.8 + sin(@at.y.abs().atan2(@at.x - if @at.x > 0.7 { 0.74 } else { 0.2 }) * 42) * 0.2
  fin_color = @rib.color.mix(srgb(0x9a7a3c), 0.35) * (rays * 0.9)
  color = fin_color.mix(@back(scene), body)

  // A trout keeps some of its color in the dark, so that there's still something to watch.
  color.mix(scene.glowing(color), 0.3).with_alpha(max(body, fins * 0.85))
}

// A brown trout is olive along its back and gold on its flanks, with dark spots and a few red ones.
fn Skin.back(self, scene: Scene) -> Rgb {
  out = @at.y / max(half_width(@at.x), 0.001)
  flank = smoothstep(0.05, 1, out.abs() + rough(@at * 22) * 0.3 - 0.15)
  gold = srgb(0xf2c65a).mix(srgb(0xe6dcae), @rib.seed)
  coat = srgb(0x85763a).mix(gold, flank)
  dorsal_fin = smoothstep(0.008, 0, to_stroke(@at, vec2(0.39, 0), vec2(0.56, 0), 0.009, 0.002))
  gill = smoothstep(0.009, 0.002, ((@at - vec2(0.1, 0)).length() - 0.115).abs())
    * smoothstep(0.3, 0.7, out.abs())
  eye = scene.cover(((vec2(@at.x, @at.y.abs()) - vec2(0.085, 0.05)).length() - 0.015) * @rib.length)
  marked = @spotted(coat, flank) * (1 - dorsal_fin * 0.6) * (1 - gill * 0.5) * (1 - eye * 0.95)
  rim = smoothstep(0.75, 1.05, out.abs())
  marked * ((0.55 + dome_light(@rib.side * (out.clamp(-1, 1) * 0.85)) * 0.95) * (1 - rim * 0.6))
}

fn Skin.spotted(self, coat: Rgb, flank: F32) -> Rgb {
  grid = @at.rotate(direction(0.5)) * 23 + vec2(@rib.seed * 7, 40)
  cell = grid.map(floor)
  seed = (cell.x * 97 + cell.y * 13).to_int_clamped(-99_999, 99_999)
  center = cell + vec2(0.3 + random(seed) * 0.4, 0.3 + random(seed + 1) * 0.4)
  spot = smoothstep(0.34, 0.2, (grid - center).length()) * smoothstep(0.12, 0.2, @at.x)
  is_red = random(seed + 2) < flank * 0.45
  coat.mix(if is_red { srgb(0xd8401c) } else { srgb(0x241a0c) }, spot * 0.9)
}
