// Stones and boots can be dragged, and no control keeps a finger from one.
import shading { Vec2, vec2 }
import test_tabs { BrowserTab, css, wait }
import ./pixels { color_around, is_leather, is_water, mean_of, redraw }
import ./visitor { drag, open_page, pixel_of, touch, under_pixel }

with test_tabs

test "the boot and the stones are drawn, and can be dragged" {
  set_time_limit(20m)
  tab = open_page(has_gpu: true)
  (boot, stone) = (vec2(230, 14), vec2(520, 72))
  expect is_leather(color_around(tab, boot, 3)) and not is_water(color_around(tab, stone, 4))

  drag(tab, boot, vec2(130, 60))
  drag(tab, stone, vec2(720, 60))
  redraw(tab)
  expect is_water(color_around(tab, boot, 8)) and is_leather(color_around(tab, vec2(130, 60), 3))
  expect is_water(color_around(tab, stone, 8)) and not is_water(color_around(tab, vec2(720, 60), 4))
}

test "the Boot tool drops a boot with a dark wake behind it, and the bank takes it away" {
  set_time_limit(20m)
  tab = open_page(has_gpu: true)
  open_water = color_around(tab, vec2(130, 50), 6)
  tab.click("Boot")
  touch(tab, vec2(60, 50))

  // Until it has landed, its pale lace reaches over the wake.
  wait(300ms)
  redraw(tab)
  expect is_leather(color_around(tab, vec2(60, 50), 3))
  expect color_around(tab, vec2(130, 50), 6).g < open_water.g - 12
  drag(tab, vec2(60, 50), vec2(60, 230))
  redraw(tab)
  expect is_water(color_around(tab, vec2(60, 50), 8))
}

test "a second finger doesn't steal what the first is dragging" {
  set_time_limit(20m)
  tab = open_page(device: :finger, has_gpu: true, size: (800, 500))
  canvas = css("canvas")
  tab.finger_down(canvas, 230.0, 264.0, finger: 1)
  tab.finger_down(canvas, 600.0, 380.0, finger: 2)
  tab.finger_move(canvas, 130.0, 310.0, finger: 1)
  tab.finger_move(canvas, 620.0, 380.0, finger: 2)
  tab.finger_up(finger: 2)
  tab.finger_move(canvas, 60.0, 300.0, finger: 1)
  tab.finger_up(finger: 1)
  redraw(tab)
  expect is_leather(color_around(tab, vec2(60, 50), 3))
}

test "on a phone the stream runs downward, and a touch lands where it's made" {
  set_time_limit(20m)
  tab = open_page(has_gpu: true)
  tab.resize(400, 800)
  redraw(tab)
  canvas = css("canvas")
  expect is_leather(
    mean_of(List.filled_by(5, k => tab.color_at(canvas, 186.0, 226.0 + F64(k * 2))))
  )
  drag(tab, under_pixel(tab, 186.0, 230.0), under_pixel(tab, 120.0, 130.0))
  redraw(tab)
  expect is_leather(
    mean_of(List.filled_by(5, k => tab.color_at(canvas, 120.0, 126.0 + F64(k * 2))))
  )
  bar = tab.bounding_box(css(".toolbar"))
  expect bar.x >= 0.0 and bar.x + bar.width <= 400.0
}

fn just_above_toolbar(tab: BrowserTab) -> F64 { tab.bounding_box(css(".toolbar")).y - 16.0 }

test "a boot or a stone that's dragged down to a phone's toolbar can be dragged back" {
  set_time_limit(20m)
  tab = open_page(device: :finger, has_gpu: true)
  tab.tap(each("Flies", "Rod"))
  home = each(under_pixel(tab, 187.0, 248.0), vec2(520, 72))
  drag(tab, home, under_pixel(tab, 187.0, 790.0), device: :finger)
  redraw(tab)
  expect is_water(color_around(tab, home, 4))
  drag(tab, under_pixel(tab, 187.0, just_above_toolbar(tab)), home, device: :finger)
  redraw(tab)
  expect not is_water(color_around(tab, home, 4))
}

// Counts by filling the stream, which holds fourteen.
fn count_obstacles(tab: BrowserTab) -> Int {
  for thrown in 0..14 {
    tab.press("s")
    wait(100ms)
    if tab.count(css(".toast")) > 0 { return 14 - thrown }
  }

  0
}

test "a touch on the bank drops no stone, and uses up none of the stream's room" {
  set_time_limit(4m)
  tab = open_page()
  for label in ["What each lie is worth", "Stone"] { tab.click(label) }
  prices = tab.texts(css(".prices li"))
  for _ in 0..12 { touch(tab, under_pixel(tab, 400.0, 30.0)) }
  wait(300ms)
  expect prices.size == 19 and tab.texts(css(".prices li")) == prices
  expect count_obstacles(tab) == 5
  expect tab.is_visible("The stream is full. Drag something out onto the bank first.")
}

// A finger looks for it where it lies, or else at the edge of the toolbar that it's behind.
fn take_out(tab: BrowserTab, at: Vec2) {
  (x, y) = pixel_of(tab, at)
  drag(tab, under_pixel(tab, x, min(y, just_above_toolbar(tab))), vec2(400, -192), device: :finger)
}

const upright = (390, 844)
const sideways = (844, 390)

test "a stone can be picked up wherever it was left, though the phone has been turned since" {
  set_time_limit(10m)
  (first, place, second) = each(
    (upright, vec2(780, 90), upright),
    (sideways, vec2(100, 170), sideways),
    (sideways, vec2(770, -60), upright),
    (upright, vec2(100, 170), (667, 331)),
    ((320, 568), vec2(660, 80), (320, 568)),
    ((1280, 720), vec2(740, 0), (360, 640)),
  )
  tab = open_page(device: :finger, size: first)
  drag(tab, vec2(70, -92), place, device: :finger)
  tab.resize(second.0, second.1)
  tab.tap("Rod")
  wait(300ms)
  take_out(tab, place)
  expect count_obstacles(tab) == 4
}

test "a finger can pick up a stone that the keys dropped at the very bottom" {
  set_time_limit(4m)
  tab = open_page(device: :finger)
  tab.tap("Stone")
  tab.focus(css("canvas"))
  for _ in 0..24 { tab.press("down") }
  tab.press("space")
  wait(300ms)
  take_out(tab, vec2(780, 0))
  expect count_obstacles(tab) == 5
}

test "a stone can be picked up through a trout's card, where a touch does nothing else" {
  set_time_limit(4m)
  tab = open_page(device: :finger)
  for label in ["Pecking order", "Follow Bramble", "Boot"] { tab.tap(label) }
  card = tab.bounding_box(css(".portrait"))
  tab.finger_down(css("html"), card.x + 60.0, card.y + 60.0)
  tab.finger_up()
  spot = under_pixel(tab, card.x + 60.0, card.y + 60.0)
  drag(tab, vec2(70, -92), spot, device: :finger)
  expect tab.bounding_box(css(".portrait")).overlaps(card)
  drag(tab, spot, vec2(400, -192), device: :finger)
  expect count_obstacles(tab) == 4
}

test "a handle shows at the toolbar's edge just while a stone is behind it" {
  set_time_limit(4m)
  tab = open_page(device: :finger, size: sideways)
  drag(tab, vec2(650, -25), vec2(770, -60), device: :finger)
  expect tab.count(css(".handles span")) == 0
  tab.resize(upright.0, upright.1)
  wait(300ms)
  handle = tab.bounding_box(css(".handles span"))
  middle = (handle.x + handle.width / 2.0, handle.y + handle.height / 2.0)
  expect middle.0.is_near(pixel_of(tab, vec2(770, -60)).0, 1.0)
  expect middle.1.is_near(just_above_toolbar(tab), 1.0)
  drag(tab, under_pixel(tab, middle.0, middle.1), under_pixel(tab, 200.0, 400.0), device: :finger)
  expect tab.count(css(".handles span")) == 0
}
