// Draws the stream, from the bed upward. A Painter holds all that's kept on the GPU and nothing
// else, so the stream carries on unharmed if the browser takes its GPU away.
import browser
import gpu
import graphics { Frame, RenderPass, Texture }
import shading { black, transparent, vec2 }
import ../stream/stream { Stream }
import ./fireflies
import ./fish
import ./flow { Fleck }
import ./flowers
import ./insects
import ./marks
import ./scene { Scene }
import ./scenery { Scenery }
import ./shapes { shadow_slant }
import ./stones
import ./surface { Surface }
import ./tackle
import ./thoughts
import ./viewport { Viewport }
import ./weed

// `revision` and `time` are the stream's, as of the last frame.
pub type Painter {
  scenery: Scenery,
  current: Texture,
  flecks: gpu.Buffer<Fleck>,
  weed: gpu.Buffer<weed.Link>,
  revision: Int? = none,
  time: F64? = none,
}

pub fn Painter.new(canvas: HTMLCanvasElement) -> Painter {
  Painter {
    scenery: Scenery(viewport_of(canvas)),
    current: flow.new_texture(),
    flecks: flow.new_flecks(),
    weed: weed.plant(),
  }
}

fn viewport_of(canvas: HTMLCanvasElement) -> Viewport {
  Viewport(F32(canvas.width), F32(canvas.height))
}

pub fn Painter.draw(edit self, canvas: HTMLCanvasElement, stream: Stream, followed: Int?) {
  @catch_up(viewport_of(canvas), stream)
  scene = Scene(@scenery.viewport, stream.time())
  (width, height, camera) = (@scenery.width, @scenery.height, scene.viewport.camera)

  var frame = Frame.new(canvas)
  ripples = frame.render_to_texture(
    width.ceil_div(2),
    height.ceil_div(2),
    transparent,
    (edit pass) => {
      pass.camera = camera
      surface.draw(edit pass, stream, @current, scene)
    },
  )
  below = frame.render_to_texture(width, height, transparent, (edit pass) => {
    pass.camera = camera
    @draw_bed(edit pass, ripples, scene)
    weed.draw(edit pass, @weed, @current, scene)
    stones.draw_shadows(edit pass, stream.habitat.obstacles)
    flowers.draw(edit pass, stream, scene)
    marks.draw(edit pass, stream.traces.tracks, scene)
    tackle.draw_mesh(edit pass, stream, scene)
    fish.draw(edit pass, stream.trout, scene)
  })

  whole = frame.render_to_texture(width, height, transparent, (edit pass) => {
    pass.camera = camera
    look_through(edit pass, ripples, below, scene)
    flow.draw(edit pass, @flecks, @current, scene)
    insects.draw(edit pass, stream.ledger.drift, scene)
    stones.draw(edit pass, stream.habitat.obstacles, scene)
    pass.fill_with_alpha(:premultiplied, pixel => @scenery.banks.sample(pixel.uv))
    fireflies.draw(edit pass, scene)
    tackle.draw(edit pass, stream, scene)
    thoughts.draw(edit pass, stream, followed, scene)
  })

  frame.render_to_screen(black, (edit pass) => {
    pass.fill(pixel => {
      vignette = 1.08 - (pixel.uv - vec2(0.5, 0.5)).length_squared() * 0.6
      whole.sample(scene.viewport.turn(pixel.uv)).rgb() * scene.light * vignette
    })
  })
}

fn Painter.catch_up(edit self, viewport: Viewport, stream: Stream) {
  if @scenery.viewport != viewport { @scenery = Scenery(viewport) }
  if @revision != stream.habitat.revision { flow.upload(@current, stream.habitat.current) }
  flow.carry(edit @flecks, @current, F32(stream.time() - (@time else stream.time())))
  (@revision, @time) = (stream.habitat.revision, stream.time())
}

fn Painter.draw_bed(self, edit pass: RenderPass, ripples: Texture, scene: Scene) {
  pass.fill(pixel => {
    (at, color) = (pixel.position_2d(), @scenery.bed.sample(pixel.uv).rgb())
    shade = @scenery.banks.sample(scene.uv_of(at - shadow_slant * 20), mip_level: 2.5).a
    above = Surface.from_texel(ripples.sample(pixel.uv))
    surface.lit_bed(color, at, flow.water_at(@current, at), above, shade)
  })
}

// Shows what's under the water, as the ripples bend the light from it.
fn look_through(edit pass: RenderPass, ripples: Texture, below: Texture, scene: Scene) {
  pass.fill(pixel => {
    here = Surface.from_texel(ripples.sample(pixel.uv))
    here.over(below.sample(scene.uv_of(pixel.position_2d() + here.slope * 3)).rgb())
  })
}
