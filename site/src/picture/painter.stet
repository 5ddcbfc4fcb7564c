// Draws the stream, from the bed upward. A Painter holds all that's kept on the GPU and nothing
// else, so the stream carries on unharmed if the browser takes its GPU away.
import browser
import gpu
import graphics { Frame, RenderPass, Texture }
import shading { Quad, black, transparent }
import ./thoughts
import ./marks
import ./flowers
import ./fish
import ./flies
import ../stream/stream { Stream }
import ./flow { Fleck }
import ./scene { Scene }
import ./scenery { Scenery }
import ./shapes { shadow_slant }
import ./stones
import ./surface { Surface }
import ./viewport { Viewport }

// `revision` and `time` are the stream's, as of the last frame.
pub type Painter {
  scenery: Scenery,
  current: Texture,
  flecks: gpu.Buffer<Fleck>,
  revision: Int? = none,
  time: F64? = none,
}

pub fn Painter.new(canvas: HTMLCanvasElement) -> Painter {
  Painter {
    scenery: Scenery(viewport_of(canvas)),
    current: flow.new_texture(),
    flecks: flow.new_flecks(),
  }
}

fn viewport_of(canvas: HTMLCanvasElement) -> Viewport {
  Viewport(F32(canvas.width), F32(canvas.height))
}

pub fn Painter.draw(edit self, canvas: HTMLCanvasElement, stream: Stream, followed: Int?) {
  @catch_up(viewport_of(canvas), stream)
  scene = Scene(@scenery.viewport, stream.time())
  (width, height) = (@scenery.width, @scenery.height)

  var frame = Frame.new(canvas)
  ripples = frame.render_to_texture(
    width.ceil_div(2),
    height.ceil_div(2),
    transparent,
    (edit pass) => @draw_surface(edit pass, stream, scene),
  )
  below = frame.render_to_texture(
    width,
    height,
    transparent,
    (edit pass) => @draw_below(edit pass, stream, scene, ripples),
  )
  whole = frame.render_to_texture(width, height, transparent, (edit pass) => {
    @draw_above(edit pass, stream, scene, ripples, below)
    if stream.trout.first_where(trout => trout.id == followed) is some(trout) {
      pass.draw_quads(
        gpu.Buffer.of(thoughts.circles(stream, trout)),
        :alpha,
        circle => circle.quad(),
        (pixel, circle) => circle.color_at(pixel.position_2d(), scene),
      )
    }
  })

  frame.render_to_screen(
    black,
    (edit pass) => pass.fill(pixel => whole.sample(scene.viewport.turn(pixel.uv)).rgb()),
  )
}

fn Painter.catch_up(edit self, viewport: Viewport, stream: Stream) {
  if @scenery.viewport != viewport { @scenery = Scenery(viewport) }
  if @revision != stream.habitat.revision { flow.upload(@current, stream.habitat.current) }
  flow.carry(edit @flecks, @current, F32(stream.time() - (@time else stream.time())))
  (@revision, @time) = (stream.habitat.revision, stream.time())
}

fn Painter.draw_surface(self, edit pass: RenderPass, stream: Stream, scene: Scene) {
  pass.camera = scene.viewport.camera
  pass.fill_with_alpha(:replace, pixel => {
    at = pixel.position_2d()
    surface.open_water(at, flow.water_at(@current, at), scene.time)
  })

  pass.draw_quads(
    gpu.Buffer.of(stream.habitat.obstacles),
    :sum,
    obstacle => stones.quad(obstacle),
    (pixel, obstacle) => surface.bow_wave(obstacle, pixel.position_2d(), scene.time).to_texel(),
  )
  pass.draw_quads(
    gpu.Buffer.of(stream.traces.rings),
    :sum,
    ring => Quad.square(ring.at, ring.size),
    (pixel, ring) => surface.ring_wave(ring, pixel.position_2d()).to_texel(),
  )
}

// All that's under the water.
fn Painter.draw_below(self, edit pass: RenderPass, stream: Stream, scene: Scene, ripples: Texture) {
  pass.camera = scene.viewport.camera
  pass.fill(pixel => {
    at = pixel.position_2d()
    shade = @scenery.banks.sample(scene.uv_of(at - shadow_slant * 20), mip_level: 2.5).a
    surface.lit_bed(
      @scenery.bed.sample(pixel.uv).rgb(),
      at,
      flow.water_at(@current, at),
      Surface.from_texel(ripples.sample(pixel.uv)),
      shade,
    )
  })

  pass.draw_quads(
    gpu.Buffer.of(stream.habitat.obstacles),
    :alpha,
    obstacle => stones.quad(obstacle),
    (pixel, obstacle) => stones.shadow_at(obstacle, pixel.position_2d()),
  )
  pass.draw_quads(
    gpu.Buffer.of(flowers.of(stream)),
    :alpha,
    bloom => bloom.quad(),
    (pixel, bloom) => bloom.color_at(pixel.position_2d(), scene),
  )
  pass.draw_quads(
    gpu.Buffer.of(marks.arrows(stream.traces.tracks)),
    :alpha,
    arrow => arrow.quad(),
    (pixel, arrow) => arrow.color_at(pixel.position_2d(), scene),
  )
  fish.draw(edit pass, gpu.Buffer.of(fish.ribs_of(stream.trout)), scene)
}

// The view through the surface, and then all that floats on it or stands out of it.
fn Painter.draw_above(
  self,
  edit pass: RenderPass,
  stream: Stream,
  scene: Scene,
  ripples: Texture,
  below: Texture,
) {
  pass.camera = scene.viewport.camera
  pass.fill(pixel => {
    here = Surface.from_texel(ripples.sample(pixel.uv))
    here.over(below.sample(scene.uv_of(pixel.position_2d() + here.slope * 3)).rgb())
  })

  pass.draw_quads(
    @flecks,
    :alpha,
    fleck => fleck.quad(@current),
    (pixel, fleck) => fleck.color_at(pixel.position_2d(), @current, scene),
  )
  pass.draw_quads(
    gpu.Buffer.of(flies.of(stream.ledger.drift)),
    :alpha,
    fly => fly.quad(),
    (pixel, fly) => fly.color_at(pixel.position_2d(), scene),
  )
  pass.draw_quads(
    gpu.Buffer.of(stream.habitat.obstacles),
    :alpha,
    obstacle => stones.quad(obstacle),
    (pixel, obstacle) => stones.color_at(obstacle, pixel.position_2d(), scene),
  )
  pass.fill_with_alpha(:premultiplied, pixel => @scenery.banks.sample(pixel.uv))
}
