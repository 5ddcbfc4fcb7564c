// Finds the GPU, and draws on the canvas whenever there is one.
import browser
import gpu
import graphics
import ../picture/painter { Painter }
import ../stream/stream { Stream }
import ./controls

// This is none while the page is finding out.
pub var has_gpu: Bool? = none

pub var screen: HTMLCanvasElement? = none

var painter: Painter? = none

pub fn show_on(canvas: HTMLCanvasElement) { @screen = canvas }

// A browser may take its GPU away, as after a long sleep, and then have none for a while. The
// painter is dropped here and not at the next frame, since a hidden tab has no frames.
task find_gpu {
  loop {
    @has_gpu = await gpu.start()
    if @has_gpu == true {
      await gpu.lost()
      (@has_gpu, @painter) = (none, none)
    }

    await sleep(2s)
  }
}

pub fn paint(canvas: HTMLCanvasElement, stream: Stream) {
  if @has_gpu != true { return }
  graphics.resize_to_display(canvas, most_pixels: 2_600_000)
  if @painter is none { @painter = Painter(canvas) }
  if edit @painter is some(ready) { ready.draw(canvas, stream, controls.followed) }
}
