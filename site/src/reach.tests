// No control puts a stone or a boot out of a finger's reach.
import shading { Vec2, vec2 }
import test_tabs { BrowserTab, TestColor, css, wait }
import ./rod { open_for, pixel_of }

with test_tabs

// This fails if a control is in the finger's way.
fn drag(tab: BrowserTab, from: (F64, F64), to: (F64, F64)) {
  tab.finger_down(css("canvas"), from.0, from.1)
  tab.finger_move(css("canvas"), to.0, to.1)
  tab.finger_up()
  wait(300ms)
}

fn just_above_toolbar(tab: BrowserTab) -> F64 { tab.bounding_box(css(".toolbar")).y - 16.0 }

// Open water has much less red in it than anything that stands in it.
fn shows_water(tab: BrowserTab, at: (F64, F64)) -> Bool {
  tab.set_gpu_drawing(true)
  wait(100ms)
  colors = List.filled_by(
    9,
    k => tab.color_at(css("canvas"), at.0 + F64(k % 3 - 1) * 4.0, at.1 + F64(k / 3 - 1) * 4.0),
  )
  tab.set_gpu_drawing(false)
  colors.sum(color => color.g - color.r) > 9 * 15 and colors.sum(color => color.b - color.r) > 9 * 5
}

test "a boot or a stone that's dragged down to a phone's toolbar can be dragged back" {
  set_time_limit(20m)
  tab = open_for(:finger, has_gpu: true)
  tab.tap(each("Flies", "Rod"))
  home = each((187.0, 248.0), pixel_of(tab, vec2(520, 72)))
  drag(tab, home, (187.0, 790.0))
  expect shows_water(tab, home)
  drag(tab, (187.0, just_above_toolbar(tab)), home)
  expect not shows_water(tab, home)
}
