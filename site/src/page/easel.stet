// Finds the GPU, and draws on the canvas whenever there is one.
import browser
import gpu
import graphics
import page
import shading { vec2 }
import ../picture/painter { Painter }
import ../stream/stream { Stream }
import ./controls
import ./layout { Area, Layout }

// This is none while the page is finding out.
pub var has_gpu: Bool? = none

pub var screen: HTMLCanvasElement? = none

var painter: Painter? = none

pub fn show_on(canvas: HTMLCanvasElement) { @screen = canvas }

// This is in the page's pixels, which may differ from those that are drawn.
pub fn measure() -> Layout {
  picture = area_of("#stream")
  Layout {
    size: vec2(picture.right, picture.bottom),
    dock: area_of(".dock"),
    toolbar: area_of(".toolbar"),
  }
}

fn area_of(selector: Str) -> Area {
  picture = page.rect("#stream") else panic("the canvas isn't on the page yet")
  box = page.rect(selector) else panic("a control isn't on the page yet")
  (left, top) = (F32(box.x - picture.x), F32(box.y - picture.y))
  Area { left, top, right: left + F32(box.width), bottom: top + F32(box.height) }
}

// A browser may take its GPU away, as after a long sleep, and then have none for a while. The
// painter is dropped here and not at the next frame, since a hidden tab has no frames.
task find_gpu {
  loop {
    @has_gpu = await gpu.start()
    if @has_gpu == true {
      await gpu.lost()
      (@has_gpu, @painter) = (none, none)
    }

    await sleep(2s)
  }
}

pub fn paint(canvas: HTMLCanvasElement, stream: Stream) {
  if @has_gpu != true { return }
  graphics.resize_to_display(canvas, most_pixels: 2_600_000)
  if @painter is none { @painter = Painter(canvas) }
  if edit @painter is some(ready) { ready.draw(canvas, stream, controls.followed) }
}
