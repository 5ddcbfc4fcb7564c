// The layers of the picture that only change with the window's size.
import graphics { Extent, RenderPass, Sampler, Texture }
import shading { transparent }
import ./banks
import ./bed
import ./viewport { Viewport }

// `width` is along the stream, even in an upright window.
pub data Scenery { viewport: Viewport, width: Extent, height: Extent, bed: Texture, banks: Texture }

pub fn Scenery.new(viewport: Viewport) -> Scenery {
  pixels = viewport.camera.size / viewport.pixel
  width: Extent = pixels.x.round().to_int_clamped(1, 8192)
  height: Extent = pixels.y.round().to_int_clamped(1, 8192)
  Scenery {
    viewport,
    width,
    height,
    bed: layer(viewport, width, height, (edit pass) => bed.draw(edit pass, viewport)),
    banks: layer(viewport, width, height, (edit pass) => banks.draw(edit pass, viewport)),
  }
}

fn layer(viewport: Viewport, width: Extent, height: Extent, draw: fn(edit RenderPass)) -> Texture {
  graphics.create_texture_by_drawing(
    width,
    height,
    transparent,
    sampler: Sampler { repeats: false },
    (edit pass) => {
      pass.camera = viewport.camera
      draw(edit pass)
    },
  )
}
