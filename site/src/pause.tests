// What a pause stops, and what it doesn't.
import shading { Vec2, vec2 }
import test_tabs { BrowserTab, TestColor, css, wait }
import ./rod { count_around, open_for, pixel_of }

with test_tabs

const open_water = vec2(110, 30)

fn touch(tab: BrowserTab, at: Vec2) {
  (x, y) = pixel_of(tab, at)
  tab.point_at(css("canvas"), x, y)
  tab.pointer_down()
  tab.pointer_up()
}

// Water has much less red in it than anything that stands in it, and so do its ripples and shadows.
fn is_solid(color: TestColor) -> Bool { color.r > color.b }

// About how many pixels something covers, going by circles that are 6 apart.
fn size_at(tab: BrowserTab, at: Vec2) -> Int {
  tab.set_gpu_drawing(true)
  wait(50ms)
  radii = List.filled_by(8, k => 3 + k * 6)
  area = radii.sum(radius => count_around(tab, at, F32(radius), is_solid) * radius) * 38 / 60
  tab.set_gpu_drawing(false)
  area
}

test "a stone or a boot lands within half a second, though the stream is paused" {
  set_time_limit(20m)
  (tool, is_paused_first) = each(("Stone", true), ("Boot", true), ("Stone", false))
  tab = open_for(:mouse, has_gpu: true)
  tab.click(tool)
  if not is_paused_first { tab.press("p") }
  touch(tab, open_water)
  wait(100ms)
  if not is_paused_first { tab.press("p") }
  wait(350ms)
  while_paused = size_at(tab, open_water)

  tab.press("p")
  wait(1s)
  tab.press("p")
  at_rest = size_at(tab, open_water)
  expect at_rest > 700 and F64(while_paused).is_near(F64(at_rest), F64(at_rest) * 0.1)
}
