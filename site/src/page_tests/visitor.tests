// Helpers that open the page and use it as a visitor does. Places are the stream's, in centimeters,
// and a test that has pixels finds their place with `under_pixel`.
import shading { Vec2, vec2 }
import test_tabs { BrowserTab, css, open_blank_tab, role, wait }
import ../picture/viewport { Viewport }

pub type Device = mouse | finger | keyboard

// With reduced motion the page starts paused, so it shows exactly `Stream.opening()`. Drawing is
// slow, so after the first frames a page with a GPU is only drawn by `pixels.redraw`.
pub fn open_page(
  device: Device = :mouse,
  has_gpu: Bool = false,
  size: (Int, Int)? = none,
) -> BrowserTab {
  tab = open_blank_tab()
  if has_gpu { tab.add_gpu() }
  if device == :finger { tab.add_touch_screen() }
  (width, height) = size else if device == :finger { (390, 844) } else { (800, 500) }
  tab.resize(width, height)
  tab.set_reduced_motion(true)
  tab.set_frame_rate(20)
  tab.visit("/")
  wait(100ms)
  if has_gpu { tab.set_gpu_drawing(false) }
  tab
}

fn picture_size(tab: BrowserTab) -> Vec2 {
  box = tab.bounding_box(css("canvas"))
  vec2(F32(box.width), F32(box.height))
}

// This is rounded to a hundredth, so that an F32's error doesn't tip one pixel into the next.
pub fn pixel_of(tab: BrowserTab, at: Vec2) -> (F64, F64) {
  size = picture_size(tab)
  pixel = Viewport(size.x, size.y).in_window(at) * size
  ((F64(pixel.x) * 100.0).round() / 100.0, (F64(pixel.y) * 100.0).round() / 100.0)
}

pub fn under_pixel(tab: BrowserTab, x: F64, y: F64) -> Vec2 {
  size = picture_size(tab)
  Viewport(size.x, size.y).place_at(vec2(F32(x), F32(y)) / size)
}

// This fails if a control is in the way. The keyboard presses wherever its crosshair is.
pub fn press(tab: BrowserTab, at: Vec2, device: Device = :mouse) {
  (x, y) = pixel_of(tab, at)
  match device {
    :mouse => {
      tab.point_at(css("canvas"), x, y)
      tab.pointer_down()
    }
    :finger => tab.finger_down(css("canvas"), x, y)
    :keyboard => tab.key_down("space")
  }
}

pub fn move_to(tab: BrowserTab, to: Vec2, device: Device = :mouse) {
  (x, y) = pixel_of(tab, to)
  match device {
    :mouse => tab.point_at(css("canvas"), x, y)
    :finger => tab.finger_move(css("canvas"), x, y)
    :keyboard => panic("the crosshair is moved by the arrow keys")
  }
}

pub fn let_go(tab: BrowserTab, device: Device = :mouse) {
  match device {
    :mouse => tab.pointer_up()
    :finger => tab.finger_up()
    :keyboard => tab.key_up("space")
  }
}

// No time passes, so the page hears of it in its next frame.
pub fn touch(tab: BrowserTab, at: Vec2, device: Device = :mouse) {
  press(tab, at, device: device)
  let_go(tab, device: device)
}

// It then waits for the page's words to catch up.
pub fn drag(tab: BrowserTab, from: Vec2, to: Vec2, device: Device = :mouse) {
  press(tab, from, device: device)
  move_to(tab, to, device: device)
  let_go(tab, device: device)
  wait(300ms)
}

pub fn press_times(tab: BrowserTab, key: Str, times: Int) {
  for _ in 0..times { tab.press(key) }
}

pub fn use_button(tab: BrowserTab, device: Device, label: Str) {
  match device {
    :mouse => tab.click(label)
    :finger => tab.tap(label)
    :keyboard => {
      for _ in 0..20 {
        if not tab.is_focused(role(:button, label)) { tab.press("tab") }
      }

      expect tab.is_focused(role(:button, label))
      tab.press("enter")
    }
  }
}

// One figure of the accounts, while the sheet is open.
pub fn figure_for(tab: BrowserTab, label: Str) -> Int {
  row = tab.texts(css(".accounts dt")).find(label) else panic("no such figure")
  tab.texts(css(".accounts dd"))[row].replace(",", "").to_int() else panic("not a number")
}

// The other tests find their pixels by the page's own Viewport, so this checks it by hand.
test "in a window of 800 by 500, a pixel is a centimeter" with test_tabs {
  set_time_limit(4m)
  tab = open_page()
  for (x, y) in [(0, -250), (235, 8), (520, 72), (799, 249)] {
    expect pixel_of(tab, vec2(F32(x), F32(y))) == (F64(x), F64(y + 250))
    expect pixel_of(tab, under_pixel(tab, F64(x), F64(y + 250))) == (F64(x), F64(y + 250))
  }
}
