// What a pause stops, and what it doesn't.
import shading { Vec2, vec2 }
import test_tabs { BrowserTab, TestColor, css, wait }
import ../stream/stream { Stream }
import ./pixels { color_of, count_around, redraw }
import ./visitor { let_go, open_page, press, press_times, touch }

with test_tabs

const open_water = vec2(110, 30)

// Water has much less red in it than anything that stands in it, and so do its ripples and shadows.
fn is_solid(color: TestColor) -> Bool { color.r > color.b }

// About how many pixels something covers, going by circles that are 6 apart.
fn size_at(tab: BrowserTab, at: Vec2) -> Int {
  redraw(tab)
  radii = List.filled_by(8, k => 3 + k * 6)
  radii.sum(radius => count_around(tab, at, F32(radius), is_solid) * radius) * 38 / 60
}

// Its true size is the one that it has once the stream has played for a second.
fn expect_true_size(tab: BrowserTab, at: Vec2, while_paused: Int) {
  tab.press("p")
  wait(1s)
  tab.press("p")
  at_rest = size_at(tab, at)
  expect at_rest > 700 and F64(while_paused).is_near(F64(at_rest), F64(at_rest) * 0.1)
}

test "a stone or a boot lands within half a second, though the stream is paused" {
  set_time_limit(20m)
  (tool, is_paused_first) = each(("Stone", true), ("Boot", true), ("Stone", false))
  tab = open_page(has_gpu: true)
  tab.click(tool)
  if not is_paused_first { tab.press("p") }
  touch(tab, open_water)
  wait(100ms)
  if not is_paused_first { tab.press("p") }
  wait(350ms)
  expect_true_size(tab, open_water, size_at(tab, open_water))
}

// The accounts, and the picture at each trout and insect that's well away from a place.
fn all_else(tab: BrowserTab, at: Vec2) -> (List<Text>, List<TestColor>) {
  stream = Stream.opening()
  places =
    stream.trout.map(trout => trout.at()) + stream.ledger.drift.insects.map((_, one) => one.at)
  redraw(tab)
  colors = places
    .filter(place => 0 < place.x < 800 and place.x < at.x - 100)
    .map(place => color_of(tab, place))
  tab.click("Pecking order")
  figures = tab.texts(css(".accounts dd"))
  tab.click("Close")
  expect colors.size > 3
  (figures, colors)
}

type Way = thrown_stone | thrown_boot | at_crosshair | still_held

test "however a stone or boot is put in during a pause, it lands, and nothing else moves" {
  set_time_limit(20m)
  way = each(Way.thrown_stone, Way.thrown_boot, Way.at_crosshair, Way.still_held)
  var stream = Stream.opening()
  at = match way {
    :thrown_stone | :thrown_boot => stream.random_place()
    :at_crosshair => vec2(400, -80)
    :still_held => vec2(720, 60)
  }

  tab = open_page(has_gpu: true)
  tab.click("Stone")
  before = all_else(tab, at)
  match way {
    :thrown_stone => tab.press("s")
    :thrown_boot => tab.press("b")
    :at_crosshair => {
      tab.focus(css("canvas"))
      press_times(tab, "up", 8)
      tab.press("space")
    }
    :still_held => press(tab, at)
  }

  wait(450ms)
  while_paused = size_at(tab, at)
  if way == :still_held { let_go(tab) }
  expect all_else(tab, at) == before
  expect_true_size(tab, at, while_paused)
}
