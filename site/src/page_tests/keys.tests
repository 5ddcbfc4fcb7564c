// The keyboard does all that the pointer does, and has its own commands.
import test_tabs { BrowserTab, css, open_tab, wait }
import ./visitor { drag, open_page, press_times, under_pixel }

with test_tabs

test "W shows and hides the prices, X turns on fast forward, and ? opens the help" {
  set_time_limit(4m)
  tab = open_page()
  for tags in [19, 0] {
    tab.press("w")
    expect tab.count(css(".prices li")) == tags
  }

  tab.press("x")
  expect tab.attribute("Fast forward", "aria-pressed") == "true" and tab.is_visible("Play")
  expect tab.count(css(".help")) == 0
  tab.press("?")
  expect tab.is_visible(css(".help"))
}

test "the keyboard throws stones in, until the stream is full" {
  set_time_limit(4m)
  tab = open_tab("/")
  full = "The stream is full. Drag something out onto the bank first."
  press_times(tab, "s", 9)
  wait(50ms)
  expect not tab.is_visible(full)
  tab.press("b")
  wait(50ms)
  expect tab.is_visible(full)
}

test "the keyboard alone can make room in a full stream" {
  set_time_limit(4m)
  tab = open_page()
  press_times(tab, "s", 9)

  // The crosshair starts in the middle, and the boot is at 235.
  tab.press("tab")
  press_times(tab, "left", 10)
  tab.key_down("space")
  press_times(tab, "down", 25)
  tab.key_up("space")

  full = "The stream is full. Drag something out onto the bank first."
  tab.press("s")
  wait(50ms)
  expect not tab.is_visible(full)
  tab.press("s")
  wait(50ms)
  expect tab.is_visible(full)
}

// One press of an arrow moves the crosshair a fiftieth of the way across the picture.
data Stroke { tool: Str, from: (Int, Int), to: (Int, Int) }

fn stroke_by_pointer(tab: BrowserTab, stroke: Stroke) {
  box = tab.bounding_box(css("canvas"))
  (across, down) = (box.width / 50.0, box.height / 50.0)
  from = under_pixel(tab, F64(stroke.from.0) * across, F64(stroke.from.1) * down)
  drag(tab, from, under_pixel(tab, F64(stroke.to.0) * across, F64(stroke.to.1) * down))
}

fn steer(tab: BrowserTab, from: (Int, Int), to: (Int, Int)) {
  press_times(tab, if to.0 < from.0 { "left" } else { "right" }, (to.0 - from.0).abs())
  press_times(tab, if to.1 < from.1 { "up" } else { "down" }, (to.1 - from.1).abs())
}

fn stroke_by_keys(tab: BrowserTab, stroke: Stroke) {
  tab.focus(css("canvas"))
  steer(tab, (25, 25), stroke.from)
  tab.key_down("space")
  steer(tab, stroke.from, stroke.to)
  tab.key_up("space")
}

// The prices, the trout that's followed and the accounts.
fn figures_on(tab: BrowserTab) -> List<Text> {
  wait(300ms)
  shown = tab.texts(css(".prices li, .portrait h2"))
  tab.click("Pecking order")
  accounts = tab.texts(css(".accounts dd"))
  tab.click("Close")
  shown + accounts
}

// The figures after a visitor has done something, which has to change them.
fn outcome_of(size: (Int, Int), tool: Str, act: fn(BrowserTab)) -> List<Text> {
  tab = open_page(size: size)
  tab.click("What each lie is worth")
  tab.click(tool)
  before = figures_on(tab)
  act(tab)
  after = figures_on(tab)
  tab.close()
  expect after != before
  after
}

test "whatever the pointer does to the stream, the keys do alike" {
  set_time_limit(20m)
  (size, stroke) = each(
    ((800, 500), Stroke { tool: "Flies", from: (15, 26), to: (9, 31) }),   // Moves the boot.
    ((800, 500), Stroke { tool: "Flies", from: (32, 32), to: (45, 48) }),  // Takes a stone out.
    ((800, 500), Stroke { tool: "Flies", from: (8, 30), to: (8, 30) }),    // Scatters flies.
    ((800, 500), Stroke { tool: "Flies", from: (7, 39), to: (7, 39) }),    // Touches a trout.
    ((800, 500), Stroke { tool: "Stone", from: (20, 15), to: (20, 15) }),
    ((500, 800), Stroke { tool: "Boot", from: (20, 8), to: (17, 10) }),
  )
  by_pointer = outcome_of(size, stroke.tool, tab => stroke_by_pointer(tab, stroke))
  expect outcome_of(size, stroke.tool, tab => stroke_by_keys(tab, stroke)) == by_pointer
}

test "a stone stays where it is if the focus moves while the keys are holding it" {
  set_time_limit(4m)
  tab = open_page()
  tab.click("What each lie is worth")
  tab.focus(css("canvas"))
  steer(tab, (25, 25), (15, 26))
  tab.key_down("space")
  wait(300ms)
  before = tab.texts(css(".prices li"))
  tab.focus("River")
  tab.key_up("space")
  tab.focus(css("canvas"))
  steer(tab, (15, 26), (9, 31))
  wait(300ms)
  expect tab.texts(css(".prices li")) == before
}
