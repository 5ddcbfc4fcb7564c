// The rod, as a visitor uses it.
import shading { vec2 }
import test_tabs { BrowserTab, TestColor, becomes_true, css, wait }
import ./angler { catch_bramble, get_a_take, has_take, is_taken_within, land, seam, take_up_rod }
import ./pixels { count_around, is_magenta, redraw }
import ./visitor { Device, figure_for, let_go, open_page, press, touch, under_pixel, use_button }

with test_tabs

test "a visitor casts to the trout behind the boot, strikes, lands it and releases it" {
  set_time_limit(10m)
  device = each(Device.mouse, Device.finger, Device.keyboard)
  tab = open_page(device: device)
  take_up_rod(tab, device)
  expect tab.texts(css(".patterns button:has(small)")).map(text => text.first_bytes(5)) == ["Olive"]
  get_a_take(tab, device)
  expect tab.texts(css(".bout p")) == ["Bramble has the fly. Touch the picture!"]
  touch(tab, seam, device: device)
  wait(300ms)
  expect tab.texts(css(".news li"))[0] == "Bramble is hooked on the olive pattern."
  expect not tab.is_visible("Stone") and not tab.is_visible("Sedge")

  land(tab, device)
  expect tab.texts(css(".bout [role=status]")) == ["Bramble, 56 cm"]

  // A phone only has one line of news, so the pause keeps other trout out of it.
  tab.press("p")
  use_button(tab, device, "Release")
  wait(300ms)
  expect tab.texts(css(".news li"))[0] == "Bramble is released from the net."
  expect tab.is_visible("Stone") and tab.is_visible("Sedge") and tab.is_focused(css("canvas"))
}

test "the page tells of a trout that goes back from the net, and a pause leaves it there" {
  set_time_limit(10m)
  tab = open_page(device: :finger)
  for label in ["Pecking order", "Follow Bramble"] { tab.tap(label) }
  catch_bramble(tab, :finger)
  if each(true, false) { tab.tap("Release") } else { wait(20s) }
  wait(300ms)
  expect tab.texts(css(".doing")) == ["Going back to its lie behind the boot."]
  expect tab.texts(css(".news li")).has("Bramble is released from the net.")
  expect becomes_true(
    20s,
    () => tab.texts(css(".news li")).has("Bramble is back in its lie behind the boot."),
  )
  expect not tab.has_text(css(".news"), "Bramble settles")

  tab.tap("Pause")
  wait(1m)
  tab.tap("Pecking order")
  expect tab.texts(css(".records td"))[..3] == ["Bramble", "56", "behind the boot"]
  expect tab.texts(css(".catches td")) == ["Bramble", "56", "olive", "behind the boot", "released"]
  expect figure_for(tab, "Energy that came in") == figure_for(tab, "Where it is now")
  for label in ["Close", "Play"] { tab.tap(label) }
  for _ in 0..29 {
    wait(1s)
    expect not tab.has_text(css(".doing"), "Trying another lie")
  }
}

test "a take ends fast forward, and a pause uses up none of the time to strike" {
  set_time_limit(10m)
  tab = open_page()
  take_up_rod(tab, :mouse)
  tab.click("Fast forward")
  get_a_take(tab, :mouse)
  expect tab.attribute("Fast forward", "aria-pressed") == "false"
  wait(500ms)
  tab.click("Pause")
  wait(1m)
  tab.click("Play")
  wait(800ms)
  expect has_take(tab)
  wait(300ms)
  expect not has_take(tab) and tab.is_visible("Rod")
}

test "the gauge shows the strain, until the line breaks" {
  set_time_limit(10m)
  tab = open_page()
  take_up_rod(tab, :mouse)
  get_a_take(tab, :mouse)
  press(tab, seam)
  wait(500ms)
  expect tab.texts(css(".bout p")) == ["Resting. Hold to reel in."]
  expect tab.attribute(css(".bout progress"), "value") == "0"
  wait(1s)
  expect tab.texts(css(".bout p")) == ["Running! Let go."]
  expect tab.attribute(css(".bout progress"), "value") == "30"
  wait(800ms)
  expect tab.texts(css(".news li"))[0] == "Bramble breaks the line, and gets away."
}

test "the gauge counts down the last five seconds of slack, until the trout throws the hook" {
  set_time_limit(10m)
  tab = open_page(size: (1280, 720))
  take_up_rod(tab, :mouse)
  cast = under_pixel(tab, 333.0, 456.0)
  get_a_take(tab, :mouse, at: cast)
  touch(tab, cast)
  for (time, label) in [
    (4500ms, "Strain on the line"),
    (1s, "Slack! Off in 5 s"),
    (4s, "Slack! Off in 1 s"),
  ] {
    wait(time)
    expect tab.texts(css(".bout label")) == [label]
  }

  wait(800ms)
  expect tab.texts(css(".news li")).has("Bramble throws the hook, and gets away.")
  expect tab.is_visible("Stone") and tab.is_visible("Rod")
}

test "a finger that was down before the take doesn't strike, or stop another from striking" {
  set_time_limit(10m)
  tab = open_page(device: :finger)
  take_up_rod(tab, :finger)
  press(tab, seam, device: :finger)
  while not is_taken_within(tab, 2500ms) {
    let_go(tab, device: :finger)
    press(tab, seam, device: :finger)
  }

  wait(500ms)
  expect has_take(tab)
  tab.finger_down(css("canvas"), 300.0, 600.0, finger: 2)
  wait(100ms)
  expect tab.texts(css(".bout p")) == ["Resting. Hold to reel in."]
}

// Pauses the stream and draws it, for as long as it's being examined.
fn look(tab: BrowserTab, examine: fn()) {
  tab.press("p")
  redraw(tab)
  examine()
  tab.press("p")
}

fn is_red(color: TestColor) -> Bool { color.r > 220 and color.r > color.g + 70 and color.b < 170 }
fn is_cane(color: TestColor) -> Bool { color.r > color.g + 40 and color.g > color.b + 40 }

test "the fly is drawn until another pattern or tool is chosen" {
  set_time_limit(20m)
  tab = open_page(has_gpu: true)
  tab.click("Rod")
  for (choice, is_withdrawn) in [
    ("Rod", false), ("Olive", false), ("Sedge", true), ("Flies", true),
  ] {
    touch(tab, seam)
    tab.click(choice)
    redraw(tab)
    ring = count_around(tab, seam, 7.5, is_magenta)
    expect if is_withdrawn { ring == 0 } else { ring > 40 }
  }
}

test "the net is drawn during a fight, and the line reddens with strain" {
  set_time_limit(20m)
  tab = open_page(has_gpu: true)
  take_up_rod(tab, :mouse)
  get_a_take(tab, :mouse)
  press(tab, seam)
  (rod_tip, hoop) = (vec2(345, -141), vec2(413, -123))
  wait(500ms)
  look(tab, () => {
    expect count_around(tab, hoop, 1, is_cane) > 40 and count_around(tab, rod_tip, 15, is_red) == 0
  })

  wait(1300ms)
  look(tab, () => { expect count_around(tab, rod_tip, 15, is_red) > 0 })
}

test "a trout that's kept leaves the pecking order for the list, and the accounts agree" {
  set_time_limit(10m)
  tab = open_page(device: :finger)
  catch_bramble(tab, :finger)
  tab.press("p")
  wait(300ms)
  tab.tap("Pecking order")
  first = tab.texts(css(".records td"))[..4]
  expect first[..3] == ["Bramble", "56", "nowhere"]
  tab.tap("Close")
  tab.tap("Keep")
  wait(300ms)
  expect tab.texts(css(".news li"))[0] == "Bramble is kept by the angler."

  tab.tap("Pecking order")
  expect tab.texts(css(".catches td")) == ["Bramble", "56", "olive", "behind the boot", "kept"]
  expect not tab.is_visible("Follow Bramble") and tab.is_visible("Follow Duchess")
  expect figure_for(tab, "Kept by the angler").with_commas() == first[3]
  expect 56 * 17 < figure_for(tab, "Fighting the line") < 56 * 26
  expect figure_for(tab, "Energy that came in") == figure_for(tab, "Where it is now")
  (sheet, fate) =
    (tab.bounding_box(css(".catches")), tab.bounding_box(css(".catches td", text: "kept")))
  expect fate.x + fate.width <= sheet.x + sheet.width + 1.0
}

test "a take brings the focus back to the stream, so that the space bar strikes" {
  set_time_limit(10m)
  tab = open_page(device: :keyboard)
  take_up_rod(tab, :keyboard)
  loop {
    touch(tab, seam, device: :keyboard)
    tab.focus("River")
    if is_taken_within(tab, 2500ms) { break }
    tab.focus(css("canvas"))
  }

  touch(tab, seam, device: :keyboard)
  wait(100ms)
  expect tab.texts(css(".bout p")) == ["Resting. Hold to reel in."]
}

fn chosen_pattern(tab: BrowserTab) -> Text? {
  tab.attribute(css(".patterns [aria-pressed=true]"), "aria-label")
}

test "the rod keeps its pattern while another tool is chosen" {
  set_time_limit(4m)
  tab = open_page()
  for label in ["Rod", "Sedge", "Stone"] { tab.click(label) }
  expect tab.count(css(".patterns")) == 0
  tab.click("Rod")
  expect chosen_pattern(tab) == "Sedge"
}

test "the news and the patterns follow the hatch through the day, and the chosen pattern stays" {
  set_time_limit(10m)
  tab = open_page()
  for label in ["Rod", "Play"] { tab.click(label) }
  for (time, heading, hatching) in [
    (29s, "Morning: olives are hatching", "Olive"),
    (2s, "Afternoon: the mayfly are up", "Mayfly"),
    (75s, "Evening: the sedges rise", "Sedge"),
  ] {
    wait(time)
    expect tab.texts(css(".news h2")) == [heading]
    expect tab.attribute(css(".patterns button:has(small)"), "aria-label") == hatching
    expect chosen_pattern(tab) == "Olive"
  }
}
