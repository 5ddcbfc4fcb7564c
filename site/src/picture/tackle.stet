// Draws the rod, the line, the artificial fly and the net. They're all made of plain strokes.
import gpu
import graphics { RenderPass }
import math { pi, tau }
import shading { Quad, Rgb, Rgba, Vec2, direction, sin, sqrt, srgb, vec2 }
import ../rules/fight { Fight, most_strain }
import ../rules/rod { Fly, time_to_strike }
import ../stream/channel
import ../stream/stream { Stream }
import ../stream/trout { Trout }
import ./insects
import ./scene { Scene }
import ./shapes { to_stroke }

// The angler stands on the far bank, just above the net's usual place.
const rod_butt = channel.place(300, -1.3)
const rod_tip = channel.place(345, -0.78)

// Half of the net's length and width.
const hoop = vec2(38, 22)

const pale = srgb(0xfffbe6)
const cane = srgb(0xc98a3c)
const gold = srgb(0xffd23c)
const amber = srgb(0xffb02e)
const alarm = srgb(0xff2a1a)

// No insect is this color.
const magenta = srgb(0xff2fb4)

data Stroke { from: Vec2, to: Vec2, radius: F32, color: Rgb }

// The net's mesh hangs under the water, beneath the trout.
pub fn draw_mesh(edit pass: RenderPass, stream: Stream, scene: Scene) {
  if net_in(stream) is some(center) { draw_strokes(edit pass, mesh_at(center), scene) }
}

pub fn draw(edit pass: RenderPass, stream: Stream, scene: Scene) {
  if net_in(stream) is some(center) { draw_strokes(edit pass, hoop_at(center), scene) }
  if stream.rod.stage is not :idle { draw_strokes(edit pass, strokes_in(stream), scene) }
}

fn draw_strokes(edit pass: RenderPass, strokes: [Stroke], scene: Scene) {
  pass.draw_quads(
    gpu.Buffer.of(strokes),
    :alpha,
    stroke => Quad.stroke(stroke.from, stroke.to, stroke.radius + 2),
    (pixel, stroke) => stroke.color_at(pixel.position_2d(), scene),
  )
}

fn Stroke.color_at(self, at: Vec2, scene: Scene) -> Rgba {
  scene.glowing(@color).with_alpha(scene.cover(to_stroke(at, @from, @to, @radius, @radius)))
}

fn strokes_in(stream: Stream) -> List<Stroke> {
  if stream.rod.fly() is some(fly) { return line_to(fly.at, is_taut: false) + feathers_of(fly) }
  trout = stream.trout.first_where(one => one.id == stream.rod.trout()) else return []
  match stream.rod.stage {
    :taken(_, _, waited) => line_to(trout.at()) + countdown(trout, waited)
    :playing(_, fight) => fight_with(trout, fight)
    else => line_to(trout.at(), is_taut: false)
  }
}

// `point` is given a share of the way along, from 0 to 1.
fn curve(pieces: Size, radius: F32, color: Rgb, point: fn(F32) -> Vec2) -> List<Stroke> {
  List.filled_by(pieces, k => Stroke {
    from: point(F32(k) / F32(pieces)),
    to: point(F32(k + 1) / F32(pieces)),
    radius,
    color,
  })
}

fn arc(center: Vec2, size: F32, angle: F32, radius: F32, color: Rgb) -> List<Stroke> {
  curve(32, radius, color, along => center + direction(along * angle - pi / 2) * size)
}

// The rod and its line. A slack line lies in curves, and a strained one swells and reddens.
fn line_to(end: Vec2, is_taut: Bool = true, strain: F32 = 0) -> List<Stroke> {
  belly = if is_taut { Vec2.zero() } else { (end - rod_tip).perpendicular() * 0.06 }
  rod = curve(1, 1.5, cane, along => rod_butt.mix(rod_tip, along))
  rod + curve(
    24,
    0.55 + strain,
    pale.mix(alarm, sqrt(strain)),
    along => rod_tip.mix(end, along) + belly * sin(along * tau),
  )
}

// A spray of hackle in its insect's color, in a ring that marks it out.
fn feathers_of(fly: Fly) -> List<Stroke> {
  (size, color) = (insects.size_of(fly.pattern.imitates), insects.color_of(fly.pattern.imitates))
  hackle = List.filled_by(8, k => Stroke {
    from: fly.at,
    to: fly.at + direction(F32(k) * tau / 8) * (1.5 + size),
    radius: 0.55,
    color,
  })

  hackle + arc(fly.at, 1, tau, 1, magenta) + arc(fly.at, 4.5 + size, tau, 1.1, magenta)
}

// A ring closes in on a trout that has taken the fly, as the time to strike runs out.
fn countdown(trout: Trout, waited: Int) -> List<Stroke> {
  arc(trout.at(), 70 - 55 * F32(waited) / time_to_strike, tau, 2.4, gold)
}

// A trout that's running has an amber ring, which fills with red. When it's full, the line breaks.
fn fight_with(trout: Trout, fight: Fight) -> List<Stroke> {
  strain = F32(fight.strain) / most_strain
  var strokes = line_to(trout.at(), is_taut: fight.is_held, strain: strain)
  (center, size) = (trout.body.middle(), F32(trout.length) * 0.6 + 10)
  if fight.is_running { strokes.append(arc(center, size, tau, 1.3, amber)) }
  if fight.strain > 0 { strokes.append(arc(center, size, strain * tau, 3, alarm)) }
  strokes
}

// The middle of the net, which is only out while a trout is hooked.
fn net_in(stream: Stream) -> Vec2? {
  for trout in stream.trout {
    if trout.activity is :hooked(struggle) { return struggle.pool.berth + vec2(28, 0) }
  }

  none
}

// The handle comes from the nearer bank.
fn hoop_at(center: Vec2) -> List<Stroke> {
  side = F32(1).copysign(channel.across(center))
  (neck, grip) = (center + vec2(0, side * hoop.y), channel.place(center.x - 20, side * 1.3))
  curve(1, 2, cane, along => neck.mix(grip, along))
    + curve(32, 1.7, cane, along => center + direction(along * tau) * hoop)
}

fn mesh_at(center: Vec2) -> List<Stroke> {
  List.filled_by(22, k => {
    (out, slant) = (F32(k / 2 - 5) / 5.5, direction(if k % 2 == 0 { pi / 4 } else { -pi / 4 }))
    reach = sqrt(1 - out * out)
    Stroke {
      from: center + vec2(out, -reach).rotate(slant) * hoop,
      to: center + vec2(out, reach).rotate(slant) * hoop,
      radius: 0.25,
      color: pale * 0.5,
    }
  })
}
