import shading { Vec2, vec2 }
import test_tabs { BrowserTab, TestColor, css, open_blank_tab, open_tab, wait }

with test_tabs

// In a window of this size, a pixel is a centimeter.
fn open_stream() -> BrowserTab {
  tab = open_blank_tab()
  tab.add_gpu()
  tab.resize(800, 500)
  tab.visit("/")
  wait(50ms)
  tab
}

fn color_of(tab: BrowserTab, at: Vec2) -> TestColor {
  tab.color_at(css("canvas"), F64(at.x), F64(at.y + 250))
}

// The mean color of nine pixels, which are `step` apart around a place.
fn color_around(tab: BrowserTab, at: Vec2, step: F32) -> TestColor {
  colors = List.filled_by(9, k => color_of(tab, at + vec2(F32(k % 3 - 1), F32(k / 3 - 1)) * step))
  TestColor {
    r: colors.sum(c => c.r) / 9,
    g: colors.sum(c => c.g) / 9,
    b: colors.sum(c => c.b) / 9,
  }
}

test "blue-green water runs between grassy banks" {
  set_time_limit(2m)
  tab = open_stream()
  water = color_around(tab, vec2(120, 40), 8)
  expect water.g > water.r + 20 and water.b > water.r + 10
  for y in [-225, 215] {
    grass = color_around(tab, vec2(400, F32(y)), 8)
    expect grass.g > grass.r and grass.g > grass.b + 25
  }
}

test "a browser with no GPU is told what's missing" {
  tab = open_tab("/")
  expect tab.is_visible("This page needs WebGPU.")
}
