// Helpers that read the picture, in a page that has a GPU.
import shading { Vec2, direction }
import test_tabs { BrowserTab, TestColor, css, wait }
import ./visitor { pixel_of }

// Draws the next frame, whose colors can be read until any more time passes.
pub fn redraw(tab: BrowserTab) {
  tab.set_gpu_drawing(true)
  wait(50ms)
  tab.set_gpu_drawing(false)
}

pub fn color_of(tab: BrowserTab, at: Vec2) -> TestColor {
  (x, y) = pixel_of(tab, at)
  tab.color_at(css("canvas"), x, y)
}

pub fn mean_of(colors: [TestColor]) -> TestColor {
  TestColor {
    r: colors.sum(c => c.r) / colors.size,
    g: colors.sum(c => c.g) / colors.size,
    b: colors.sum(c => c.b) / colors.size,
  }
}

// The mean color of nine pixels around a place, which are `step` pixels apart.
pub fn color_around(tab: BrowserTab, at: Vec2, step: Int) -> TestColor {
  (x, y) = pixel_of(tab, at)
  mean_of(
    List.filled_by(
      9,
      k => tab.color_at(css("canvas"), x + F64((k % 3 - 1) * step), y + F64((k / 3 - 1) * step)),
    )
  )
}

// How many of 60 pixels around a circle pass a test.
pub fn count_around(
  tab: BrowserTab,
  center: Vec2,
  radius: F32,
  passes: fn(TestColor) -> Bool,
) -> Int {
  List.filled_by(60, k => color_of(tab, center + direction(F32(k) * 0.1047) * radius)).count(passes)
}

// Open water has much less red in it than anything that stands in it.
pub fn is_water(color: TestColor) -> Bool { color.g > color.r + 15 and color.b > color.r + 5 }

// The ring around the angler's fly is this color.
pub fn is_magenta(color: TestColor) -> Bool { color.r > 220 and color.g < 110 and color.b > 140 }

pub fn is_leather(color: TestColor) -> Bool { color.r > color.g + 20 and color.g > color.b + 10 }
