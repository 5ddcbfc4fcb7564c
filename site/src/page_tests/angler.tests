// Helpers that fish on the page, from taking up the rod to the net.
import shading { Vec2, vec2 }
import test_tabs { BrowserTab, css, wait }
import ./visitor { Device, let_go, press, press_times, touch, use_button }

// In the current beside the boot, about a meter above the trout behind it. The crosshair can be
// here.
pub const seam = vec2(208, 60)

pub fn take_up_rod(tab: BrowserTab, device: Device) {
  for label in ["Rod", "Olive", "Play"] { use_button(tab, device, label) }
  if device != :keyboard { return }
  while not tab.is_focused(css("canvas")) { tab.press("shift+tab") }
  press_times(tab, "left", 12)
  press_times(tab, "down", 6)
}

pub fn has_take(tab: BrowserTab) -> Bool { tab.count(css(".strike")) == 1 }

pub fn is_taken_within(tab: BrowserTab, time: Duration) -> Bool {
  for _ in 0..time.ms() / 100 {
    wait(100ms)
    if has_take(tab) { return true }
  }

  false
}

pub fn get_a_take(tab: BrowserTab, device: Device, at: Vec2 = seam) {
  for _ in 0..10 {
    touch(tab, at, device: device)
    if is_taken_within(tab, 2500ms) { return }
  }

  panic("ten casts brought no take")
}

// Plays a hooked trout to the net, going by what the page says.
pub fn land(tab: BrowserTab, device: Device) {
  var is_held = false
  while tab.count(css(".bout button")) == 0 {
    should_hold = tab.texts(css(".bout p"))[0] != "Running! Let go."
    if should_hold and not is_held { press(tab, seam, device: device) }
    if is_held and not should_hold { let_go(tab, device: device) }
    is_held = should_hold
    wait(200ms)
  }

  if is_held { let_go(tab, device: device) }
}

// From the paused opening, this ends with Bramble in the net.
pub fn catch_bramble(tab: BrowserTab, device: Device) {
  take_up_rod(tab, device)
  get_a_take(tab, device)
  touch(tab, seam, device: device)
  land(tab, device)
}
