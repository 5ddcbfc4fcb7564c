// The rod, as a visitor uses it.
import shading { Vec2, direction, vec2 }
import test_tabs { BrowserTab, TestColor, becomes_true, css, open_blank_tab, role, wait }
import ./picture/viewport { Viewport }

with test_tabs

pub type Device = mouse | finger | keyboard

// The page as it opens, paused. After that, it's only drawn for `look`.
pub fn open_for(device: Device, has_gpu: Bool = false, size: (Int, Int)? = none) -> BrowserTab {
  tab = open_blank_tab()
  if has_gpu { tab.add_gpu() }
  if device == :finger { tab.add_touch_screen() }
  (width, height) = size else if device == :finger { (390, 844) } else { (800, 500) }
  tab.resize(width, height)
  tab.set_reduced_motion(true)
  tab.set_frame_rate(20)
  tab.visit("/")
  wait(100ms)
  if has_gpu { tab.set_gpu_drawing(false) }
  tab
}

pub fn use_button(tab: BrowserTab, device: Device, label: Str) {
  match device {
    :mouse => tab.click(label)
    :finger => tab.tap(label)
    :keyboard => {
      for _ in 0..20 {
        if not tab.is_focused(role(:button, label)) { tab.press("tab") }
      }

      expect tab.is_focused(role(:button, label))
      tab.press("enter")
    }
  }
}

// In the current beside the boot, about a meter above the trout behind it. The crosshair can be
// here.
const seam = vec2(208, 60)

pub fn pixel_of(tab: BrowserTab, at: Vec2) -> (F64, F64) {
  box = tab.bounding_box(css("canvas"))
  size = vec2(F32(box.width), F32(box.height))
  pixel = Viewport(size.x, size.y).in_window(at) * size
  (F64(pixel.x), F64(pixel.y))
}

fn press(tab: BrowserTab, device: Device) {
  (x, y) = pixel_of(tab, seam)
  match device {
    :mouse => {
      tab.point_at(css("canvas"), x, y)
      tab.pointer_down()
    }
    :finger => tab.finger_down(css("canvas"), x, y)
    :keyboard => tab.key_down("space")
  }
}

pub fn let_go(tab: BrowserTab, device: Device) {
  match device {
    :mouse => tab.pointer_up()
    :finger => tab.finger_up()
    :keyboard => tab.key_up("space")
  }
}

pub fn touch(tab: BrowserTab, device: Device) {
  press(tab, device)
  let_go(tab, device)
}

pub fn take_up_rod(tab: BrowserTab, device: Device) {
  for label in ["Rod", "Olive", "Play"] { use_button(tab, device, label) }
  if device != :keyboard { return }
  while not tab.is_focused(css("canvas")) { tab.press("shift+tab") }
  for _ in 0..12 { tab.press("left") }
  for _ in 0..6 { tab.press("down") }
}

fn has_take(tab: BrowserTab) -> Bool { tab.count(css(".strike")) == 1 }

pub fn is_taken_within(tab: BrowserTab, time: Duration) -> Bool {
  for _ in 0..time.ms() / 100 {
    wait(100ms)
    if has_take(tab) { return true }
  }

  false
}

pub fn get_a_take(tab: BrowserTab, device: Device) {
  for _ in 0..10 {
    touch(tab, device)
    if is_taken_within(tab, 2500ms) { return }
  }

  panic("ten casts brought no take")
}

// Goes by what the page says.
pub fn land(tab: BrowserTab, device: Device) {
  var is_held = false
  while tab.count(css(".bout button")) == 0 {
    should_hold = tab.texts(css(".bout p"))[0] != "Running! Let go."
    if should_hold and not is_held { press(tab, device) }
    if is_held and not should_hold { let_go(tab, device) }
    is_held = should_hold
    wait(200ms)
  }

  if is_held { let_go(tab, device) }
}

test "a visitor casts to the trout behind the boot, strikes, lands it and releases it" {
  set_time_limit(10m)
  device = each(Device.mouse, Device.finger, Device.keyboard)
  tab = open_for(device)
  take_up_rod(tab, device)
  expect tab.texts(css(".patterns button:has(small)")).map(text => text.first_bytes(5)) == ["Olive"]
  get_a_take(tab, device)
  expect tab.texts(css(".bout p")) == ["Bramble has the fly. Touch the picture!"]
  touch(tab, device)
  wait(300ms)
  expect tab.texts(css(".news li"))[0] == "Bramble is hooked on the olive pattern."
  expect not tab.is_visible("Stone") and not tab.is_visible("Sedge")

  land(tab, device)
  expect tab.texts(css(".bout [role=status]")) == ["Bramble, 56 cm"]

  // A phone only has one line of news, so the pause keeps other trout out of it.
  tab.press("p")
  use_button(tab, device, "Release")
  wait(300ms)
  expect tab.texts(css(".news li"))[0] == "Bramble is released from the net."
  expect tab.is_visible("Stone") and tab.is_visible("Sedge") and tab.is_focused(css("canvas"))
}

test "the page tells of a trout that goes back from the net, and a pause leaves it there" {
  set_time_limit(10m)
  tab = open_for(:finger)
  for label in ["Pecking order", "Follow Bramble"] { tab.tap(label) }
  take_up_rod(tab, :finger)
  get_a_take(tab, :finger)
  touch(tab, :finger)
  land(tab, :finger)
  if each(true, false) { tab.tap("Release") } else { wait(20s) }
  wait(300ms)
  expect tab.texts(css(".doing")) == ["Going back to its lie behind the boot."]
  expect tab.texts(css(".news li")).has("Bramble is released from the net.")
  expect becomes_true(
    20s,
    () => tab.texts(css(".news li")).has("Bramble is back in its lie behind the boot."),
  )
  expect not tab.has_text(css(".news"), "Bramble settles")

  tab.tap("Pause")
  wait(1m)
  tab.tap("Pecking order")
  expect tab.texts(css(".records td"))[..3] == ["Bramble", "56", "behind the boot"]
  expect tab.texts(css(".catches td")) == ["Bramble", "56", "olive", "behind the boot", "released"]
  expect figure_for(tab, "Energy that came in") == figure_for(tab, "Where it is now")
  for label in ["Close", "Play"] { tab.tap(label) }
  for _ in 0..29 {
    wait(1s)
    expect not tab.has_text(css(".doing"), "Trying another lie")
  }
}

test "a take ends fast forward, and a pause uses up none of the time to strike" {
  set_time_limit(10m)
  tab = open_for(:mouse)
  take_up_rod(tab, :mouse)
  tab.click("Fast forward")
  get_a_take(tab, :mouse)
  expect tab.attribute("Fast forward", "aria-pressed") == "false"
  wait(500ms)
  tab.click("Pause")
  wait(1m)
  tab.click("Play")
  wait(800ms)
  expect has_take(tab)
  wait(300ms)
  expect not has_take(tab) and tab.is_visible("Rod")
}

test "the gauge shows the strain, until the line breaks" {
  set_time_limit(10m)
  tab = open_for(:mouse)
  take_up_rod(tab, :mouse)
  get_a_take(tab, :mouse)
  press(tab, :mouse)
  wait(500ms)
  expect tab.texts(css(".bout p")) == ["Resting. Hold to reel in."]
  expect tab.attribute(css(".bout progress"), "value") == "0"
  wait(1s)
  expect tab.texts(css(".bout p")) == ["Running! Let go."]
  expect tab.attribute(css(".bout progress"), "value") == "30"
  wait(800ms)
  expect tab.texts(css(".news li"))[0] == "Bramble breaks the line, and gets away."
}

test "a finger that was down before the take doesn't strike, or stop another from striking" {
  set_time_limit(10m)
  tab = open_for(:finger)
  take_up_rod(tab, :finger)
  press(tab, :finger)
  while not is_taken_within(tab, 2500ms) {
    let_go(tab, :finger)
    press(tab, :finger)
  }

  wait(500ms)
  expect has_take(tab)
  tab.finger_down(css("canvas"), 300.0, 600.0, finger: 2)
  wait(100ms)
  expect tab.texts(css(".bout p")) == ["Resting. Hold to reel in."]
}

// Pauses the stream and draws it, for as long as it's being examined.
fn look(tab: BrowserTab, examine: fn()) {
  tab.press("p")
  tab.set_gpu_drawing(true)
  wait(100ms)
  examine()
  tab.set_gpu_drawing(false)
  tab.press("p")
}

// How many of 60 pixels around a circle pass a test.
pub fn count_around(
  tab: BrowserTab,
  center: Vec2,
  radius: F32,
  passes: fn(TestColor) -> Bool,
) -> Int {
  List
    .filled_by(60, k => pixel_of(tab, center + direction(F32(k) * 0.1047) * radius))
    .count(((x, y)) => passes(tab.color_at(css("canvas"), x, y)))
}

pub fn is_magenta(color: TestColor) -> Bool { color.r > 220 and color.g < 110 and color.b > 140 }
fn is_red(color: TestColor) -> Bool { color.r > 220 and color.r > color.g + 70 and color.b < 170 }
fn is_cane(color: TestColor) -> Bool { color.r > color.g + 40 and color.g > color.b + 40 }

test "the fly is drawn until another pattern or tool is chosen" {
  set_time_limit(20m)
  tab = open_for(:mouse, has_gpu: true)
  tab.click("Rod")
  for (choice, is_withdrawn) in [
    ("Rod", false), ("Olive", false), ("Sedge", true), ("Flies", true),
  ] {
    touch(tab, :mouse)
    tab.click(choice)
    tab.set_gpu_drawing(true)
    wait(100ms)
    ring = count_around(tab, seam, 7.5, is_magenta)
    expect if is_withdrawn { ring == 0 } else { ring > 40 }
    tab.set_gpu_drawing(false)
  }
}

test "the net is drawn during a fight, and the line reddens with strain" {
  set_time_limit(20m)
  tab = open_for(:mouse, has_gpu: true)
  take_up_rod(tab, :mouse)
  get_a_take(tab, :mouse)
  press(tab, :mouse)
  (rod_tip, hoop) = (vec2(345, -141), vec2(413, -123))
  wait(500ms)
  look(tab, () => {
    expect count_around(tab, hoop, 1, is_cane) > 40 and count_around(tab, rod_tip, 15, is_red) == 0
  })

  wait(1300ms)
  look(tab, () => { expect count_around(tab, rod_tip, 15, is_red) > 0 })
}

test "no control hides the net, or the water that a hooked trout runs in" {
  set_time_limit(10m)
  tab = open_for(:finger)
  tab.tap("Pecking order")
  tab.tap("Follow Bramble")
  take_up_rod(tab, :finger)
  get_a_take(tab, :finger)
  touch(tab, :finger)
  land(tab, :finger)
  tab.press("p")

  // A trout's body can trail 60 cm beyond where its snout runs.
  corners = [vec2(190, -190), vec2(660, -190), vec2(190, 115), vec2(660, 115)]
  for (width, height) in [
    (390, 844), (360, 740), (844, 390), (800, 500), (1280, 720), (1920, 1080),
  ] {
    tab.resize(width, height)
    wait(100ms)
    size = vec2(F32(width), F32(height))
    pixels = corners.map(at => Viewport(size.x, size.y).in_window(at) * size)
    for box in tab.bounding_boxes(css(".toolbar, .portrait")) {
      expect box.x >= 0.0 and box.x + box.width <= F64(width)
      expect pixels.all(at => F64(at.y) < box.y) or pixels.all(at => F64(at.x) > box.x + box.width)
    }
  }
}

test "a followed trout's card says that the pattern isn't what's hatching" {
  set_time_limit(10m)
  tab = open_for(:finger)
  for label in ["Pecking order", "Follow Bramble", "Rod"] { tab.tap(label) }

  // Mayfly is now where Rod was, so a tap at once would be ignored as a double tap.
  wait(1s)
  tab.tap("Mayfly")
  touch(tab, :finger)
  wait(300ms)
  expect tab.texts(css(".refusal")) == ["Refuses the fly: it isn't what's hatching."]
  tab.tap("Olive")
  touch(tab, :finger)
  wait(300ms)
  expect tab.count(css(".portrait")) == 1 and tab.count(css(".refusal")) == 0
}

fn figure_for(tab: BrowserTab, label: Str) -> Int {
  row = tab.texts(css(".accounts dt")).find(label) else panic("no such figure")
  tab.texts(css(".accounts dd"))[row].replace(",", "").to_int() else panic("not a number")
}

test "a trout that's kept leaves the pecking order for the list, and the accounts agree" {
  set_time_limit(10m)
  tab = open_for(:finger)
  take_up_rod(tab, :finger)
  get_a_take(tab, :finger)
  touch(tab, :finger)
  land(tab, :finger)
  tab.press("p")
  wait(300ms)
  tab.tap("Pecking order")
  first = tab.texts(css(".records td"))[..4]
  expect first[..3] == ["Bramble", "56", "nowhere"]
  tab.tap("Close")
  tab.tap("Keep")
  wait(300ms)
  expect tab.texts(css(".news li"))[0] == "Bramble is kept by the angler."

  tab.tap("Pecking order")
  expect tab.texts(css(".catches td")) == ["Bramble", "56", "olive", "behind the boot", "kept"]
  expect not tab.is_visible("Follow Bramble") and tab.is_visible("Follow Duchess")
  expect figure_for(tab, "Kept by the angler").with_commas() == first[3]
  expect 56 * 17 < figure_for(tab, "Fighting the line") < 56 * 26
  expect figure_for(tab, "Energy that came in") == figure_for(tab, "Where it is now")
  (sheet, fate) =
    (tab.bounding_box(css(".catches")), tab.bounding_box(css(".catches td", text: "kept")))
  expect fate.x + fate.width <= sheet.x + sheet.width + 1.0
}

test "the help opens at its top, though it's longer than a phone's screen" {
  set_time_limit(4m)
  tab = open_for(:finger)
  tab.tap("Help")
  wait(500ms)
  expect tab.bounding_box(css(".help h2")).y > 0.0
}

test "a take brings the focus back to the stream, so that the space bar strikes" {
  set_time_limit(10m)
  tab = open_for(:keyboard)
  take_up_rod(tab, :keyboard)
  loop {
    touch(tab, :keyboard)
    tab.focus("River")
    if is_taken_within(tab, 2500ms) { break }
    tab.focus(css("canvas"))
  }

  touch(tab, :keyboard)
  wait(100ms)
  expect tab.texts(css(".bout p")) == ["Resting. Hold to reel in."]
}

test "a followed trout's card stays clear of the toolbar, with the patterns or without" {
  set_time_limit(4m)
  tab = open_for(:mouse)
  for label in ["Pecking order", "Follow Bramble", each("Flies", "Rod")] { tab.click(label) }
  for width in [320, 390, 650, 900, 1121, 1280, 1401, 1601, 1920] {
    tab.resize(width, 720)
    (card, bar) = (tab.bounding_box(css(".portrait")), tab.bounding_box(css(".toolbar")))
    expect not card.overlaps(bar)
  }
}
