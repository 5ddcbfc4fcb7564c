// Draws the stream, from the bed upward. A Painter holds all that's kept on the GPU and nothing
// else, so the stream carries on unharmed if the browser takes its GPU away.
import browser
import gpu
import graphics { Extent, Frame, RenderPass, Sampler, Texture }
import shading { Rgb, Vec2, black, exp, rgb, transparent }
import ../stream/stream { Stream }
import ./stones
import ./banks
import ./bed
import ./viewport { Viewport }

// The layers that only change with the window's size.
type Scenery { viewport: Viewport, width: Extent, height: Extent, bed: Texture, banks: Texture }

pub type Painter { scenery: Scenery }

pub fn Painter.new(canvas: HTMLCanvasElement) -> Painter { Painter { scenery: Scenery(canvas) } }

fn viewport_of(canvas: HTMLCanvasElement) -> Viewport {
  Viewport(F32(canvas.width), F32(canvas.height))
}

fn Scenery.new(canvas: HTMLCanvasElement) -> Scenery {
  viewport = viewport_of(canvas)
  width: Extent = max(canvas.width, canvas.height).clamp(1, 8192)
  height: Extent = min(canvas.width, canvas.height).clamp(1, 8192)
  Scenery {
    viewport,
    width,
    height,
    bed: lasting_layer(viewport, width, height, (edit pass) => bed.draw(edit pass, viewport)),
    banks: lasting_layer(viewport, width, height, (edit pass) => banks.draw(edit pass, viewport)),
  }
}

fn lasting_layer(
  viewport: Viewport,
  width: Extent,
  height: Extent,
  draw: fn(edit RenderPass),
) -> Texture {
  graphics.create_texture_by_drawing(
    width,
    height,
    transparent,
    sampler: Sampler { repeats: false },
    (edit pass) => {
      pass.camera = viewport.camera
      draw(edit pass)
    },
  )
}

pub fn Painter.draw(edit self, canvas: HTMLCanvasElement, stream: Stream) {
  if @scenery.viewport != viewport_of(canvas) { @scenery = Scenery(canvas) }
  (scenery, viewport) = (@scenery, @scenery.viewport)
  var frame = Frame.new(canvas)
  scene = frame.render_to_texture(scenery.width, scenery.height, transparent, (edit pass) => {
    pass.camera = viewport.camera
    @draw_scene(edit pass, stream)
  })

  frame.render_to_screen(
    black,
    (edit pass) => pass.fill(pixel => scene.sample(viewport.turn(pixel.uv)).rgb()),
  )
}

fn Painter.draw_scene(self, edit pass: RenderPass, stream: Stream) {
  (scenery, viewport, time) = (@scenery, @scenery.viewport, F32(stream.time()))
  standing = gpu.Buffer.of(stream.obstacles)
  pass.fill(pixel => scenery.bed.sample(pixel.uv).rgb() * tint(pixel.position_2d()))
  pass.draw_quads(
    standing,
    :alpha,
    one => stones.quad(one),
    (pixel, one) => stones.shadow_at(one, pixel.position_2d()),
  )
  pass.draw_quads(
    standing,
    :alpha,
    one => stones.quad(one),
    (pixel, one) => stones.color_at(one, pixel.position_2d(), time, viewport),
  )
  pass.fill_with_alpha(:premultiplied, pixel => scenery.banks.sample(pixel.uv))
}

// Water soaks up red light first, so the shallows are amber and the deeps are green.
fn tint(at: Vec2) -> Rgb { (rgb(-2.3, -0.85, -0.6) * bed.depth(at)).map(exp) }
