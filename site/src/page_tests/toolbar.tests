// The toolbar keeps still, and keeps out of the way.
import shading { vec2 }
import test_tabs { BoundingBox, BrowserTab, css, wait }
import ../picture/viewport { Viewport }
import ./angler { catch_bramble, get_a_take, is_taken_within, land, seam, take_up_rod }
import ./pixels { count_around, is_magenta, redraw }
import ./visitor { Device, let_go, open_page, pixel_of, touch, under_pixel, use_button }

with test_tabs

// Presses the River slider's knob, which is at 100, and returns where that is in the window.
fn hold_knob(tab: BrowserTab, device: Device) -> (F64, F64) {
  box = tab.bounding_box("River")
  (x, y) = (box.x + 8.0 + (box.width - 16.0) * 4.0 / 9.0, box.y + box.height / 2.0)
  if device == :finger {
    tab.finger_down(css("html"), x, y)
  } else {
    tab.point_at(css("html"), x, y)
    tab.pointer_down()
  }

  (x, y)
}

fn let_go_at(tab: BrowserTab, device: Device, x: F64, y: F64) {
  if device == :finger {
    tab.finger_move(css("html"), x, y)
  } else {
    tab.point_at(css("html"), x, y)
  }

  let_go(tab, device: device)
}

test "a take doesn't change the river while its knob is held" {
  set_time_limit(10m)
  (device, size) = each((Device.mouse, (1280, 720)), (Device.finger, (844, 390)))
  tab = open_page(device: device, size: size)
  take_up_rod(tab, device)
  for _ in 0..10 {
    touch(tab, seam, device: device)
    (x, y) = hold_knob(tab, device)
    if is_taken_within(tab, 2500ms) {
      let_go_at(tab, device, x - 2.0, y)
      expect tab.value("River") is "100" | "95"
      return
    }

    let_go(tab, device: device)
  }

  panic("ten casts brought no take")
}

test "the net's time running out doesn't change the river while its knob is held" {
  set_time_limit(10m)
  tab = open_page(size: (1280, 720))
  catch_bramble(tab, :mouse)
  (x, y) = hold_knob(tab, :mouse)
  wait(21s)
  expect tab.is_visible("Rod")
  let_go_at(tab, :mouse, x + 2.0, y)
  expect tab.value("River") is "100" | "105"

  // The knob can still be dragged afterward.
  _ = hold_knob(tab, :mouse)
  slider = tab.bounding_box("River")
  let_go_at(tab, :mouse, slider.x + slider.width, y)
  expect tab.value("River") == "150"
}

// Examines the page with each tool, and then paused at a take, in a fight and at the net.
fn at_every_stage(tab: BrowserTab, device: Device, examine: fn()) {
  for label in ["Flies", "Stone", "Boot", "Rod"] {
    use_button(tab, device, label)
    examine()
  }

  take_up_rod(tab, device)
  for stage in 0..3 {
    match stage {
      0 => get_a_take(tab, device)
      1 => touch(tab, seam, device: device)
      else => land(tab, device)
    }

    wait(100ms)
    tab.press("p")
    examine()
    tab.press("p")
  }
}

// Where something is in windows of many shapes. The window then goes back to how it was.
fn boxes_by_window(tab: BrowserTab, target: Str) -> List<BoundingBox> {
  first = tab.bounding_box(css("html"))
  var boxes = List<BoundingBox>()
  for width in [320, 390, 480, 568, 667, 768, 844, 1024, 1280, 1920] {
    for height in [331, 844] {
      tab.resize(width, height)
      boxes.push(tab.bounding_box(target))
    }
  }

  tab.resize(first.width.to_int_clamped(), first.height.to_int_clamped())
  boxes
}

// A slider that moves under a pointer takes that for a drag.
test "in any window, the slider stays where it is whatever else the toolbar shows" {
  set_time_limit(10m)
  device = each(Device.mouse, Device.finger)
  tab = open_page(device: device)
  at_first = boxes_by_window(tab, "River")
  at_every_stage(tab, device, () => { expect boxes_by_window(tab, "River") == at_first })

  // By now, another pattern is marked as hatching.
  wait(21s)
  expect tab.has_text(css(".patterns [aria-label=Mayfly]"), "hatching")
  expect boxes_by_window(tab, "River") == at_first
}

test "resizing the window doesn't change the river while its knob is held" {
  set_time_limit(4m)
  tab = open_page(size: (1280, 720))
  (x, y) = hold_knob(tab, :mouse)
  tab.resize(each(1000, 1600), 720)
  wait(100ms)
  let_go_at(tab, :mouse, x + 2.0, y)
  expect tab.value("River") is "100" | "105"
}

fn top_of_toolbar(tab: BrowserTab) -> F64 { tab.bounding_box(css(".toolbar")).y }

test "on a phone held sideways, the toolbar leaves the near half of the stream to cast to" {
  set_time_limit(10m)
  (size, highest) = each(((667, 331), 248.0), ((844, 390), 292.0))
  tab = open_page(device: :finger, size: size)
  at_every_stage(tab, :finger, () => { expect top_of_toolbar(tab) >= highest })
}

test "on a small phone held sideways, a finger can cast to the near half and use every control" {
  set_time_limit(20m)
  tab = open_page(device: :finger, has_gpu: true, size: (667, 331))
  tab.tap("Rod")
  for pattern in ["Midge", "Sedge", "Mayfly", "Olive"] {
    wait(600ms)
    tab.tap(pattern)
    expect tab.attribute(css(".patterns [aria-pressed=true]"), "aria-label") == pattern
    expect tab.is_visible(css("[aria-label=Olive] small", text: "hatching"))
  }

  cast = under_pixel(tab, 200.0, 240.0)
  touch(tab, cast, device: :finger)
  redraw(tab)
  expect count_around(tab, cast, 7.5, is_magenta) > 30

  (x, y) = hold_knob(tab, :finger)
  let_go_at(tab, :finger, x + 60.0, y)
  expect tab.value("River") == "150"
  tab.type("River", "100")
  for toggle in ["Fast forward", "What each lie is worth"] {
    tab.tap(toggle)
    expect tab.attribute(toggle, "aria-pressed") == "true"
  }

  for label in ["Pecking order", "Close", "Help", "Back to the water", "Play", "Pause", "Play"] {
    wait(600ms)
    tab.tap(label)
  }

  get_a_take(tab, :finger)
  touch(tab, seam, device: :finger)
  land(tab, :finger)
  tab.tap(each("Release", "Keep"))
  wait(100ms)
  expect tab.is_visible("Rod")
}

// Each control is on the toolbar, is large enough for a finger, and has its place to itself.
fn expect_usable(tab: BrowserTab) {
  bar = tab.bounding_box(css(".toolbar"))
  controls = tab.bounding_boxes(css(".toolbar :is(button, .river)"))
  for k, box in controls {
    expect box.x >= bar.x and box.x + box.width <= bar.x + bar.width
    expect box.width >= 32.0 and box.height >= 44.0
    expect controls[..k].all(other => not other.overlaps(box))
  }

  expect not tab.overflows_horizontally(css(".tackle"))
}

test "on any phone held sideways, the toolbar keeps to the bottom quarter, and below the fight" {
  set_time_limit(10m)
  tab = open_page(device: :finger, size: (844, 390))
  at_every_stage(tab, :finger, () => {
    for (width, height) in [
      (568, 320), (640, 360), (667, 331), (667, 375), (740, 340), (780, 360), (932, 430),
      (844, 390),
    ] {
      tab.resize(width, height)
      expect top_of_toolbar(tab) >= F64(height) * 0.75

      // A trout's body can trail this far toward the near bank.
      expect top_of_toolbar(tab) > pixel_of(tab, vec2(400, 115)).1
      expect_usable(tab)
    }
  })
}

test "no control hides the net, or the water that a hooked trout runs in" {
  set_time_limit(10m)
  tab = open_page(device: :finger)
  tab.tap("Pecking order")
  tab.tap("Follow Bramble")
  catch_bramble(tab, :finger)
  tab.press("p")

  // A trout's body can trail 60 cm beyond where its snout runs.
  corners = [vec2(190, -190), vec2(660, -190), vec2(190, 115), vec2(660, 115)]
  for (width, height) in [
    (390, 844), (360, 740), (844, 390), (800, 500), (1280, 720), (1920, 1080),
  ] {
    tab.resize(width, height)
    wait(100ms)
    size = vec2(F32(width), F32(height))
    pixels = corners.map(at => Viewport(size.x, size.y).in_window(at) * size)
    for box in tab.bounding_boxes(css(".toolbar, .portrait")) {
      expect box.x >= 0.0 and box.x + box.width <= F64(width)
      expect pixels.all(at => F64(at.y) < box.y) or pixels.all(at => F64(at.x) > box.x + box.width)
    }
  }
}
