// Each thing in the stream is drawn where it is.
import shading { Vec2, direction, vec2 }
import test_tabs { BrowserTab, TestColor, css, wait }
import ../page/words
import ../picture/fireflies
import ../picture/scene { Scene }
import ../picture/viewport { Viewport }
import ../stream/stream { Stream }
import ./pixels { color_around, color_of, mean_of, redraw }
import ./visitor { drag, open_page, touch }

with test_tabs

test "blue-green water runs between grassy banks" {
  set_time_limit(20m)
  tab = open_page(has_gpu: true)
  water = color_around(tab, vec2(120, 40), 8)
  expect water.g > water.r + 20 and water.b > water.r + 10
  for y in [-225, 215] {
    grass = color_around(tab, vec2(400, F32(y)), 8)
    expect grass.g > grass.r and grass.g > grass.b + 25
  }
}

test "green weed trails downstream from its bed" {
  set_time_limit(20m)
  tab = open_page(has_gpu: true)
  (strands, upstream) = (color_around(tab, vec2(478, 130), 3), color_around(tab, vec2(425, 128), 3))
  expect strands.g - strands.b > upstream.g - upstream.b + 12
}

// Thirty pixels in a row, which begins at a place.
fn row_from(tab: BrowserTab, at: Vec2) -> List<TestColor> {
  List.filled_by(30, k => color_of(tab, at + vec2(F32(k), 0)))
}

test "the water moves once it's playing, and the land doesn't" {
  set_time_limit(20m)
  tab = open_page(has_gpu: true)
  (water, land) = (vec2(20, 40), vec2(400, 235))
  (water_before, land_before) = (row_from(tab, water), color_of(tab, land))
  redraw(tab)
  expect row_from(tab, water) == water_before

  tab.click("Play")
  wait(150ms)
  redraw(tab)
  water_after = row_from(tab, water)
  expect List.filled_by(30, k => (water_after[k].g - water_before[k].g).abs()).sum() > 60
  expect color_of(tab, land) == land_before
}

// How many thin pale lines cross a column of pixels, which runs down from a place.
fn pale_lines(tab: BrowserTab, top: Vec2) -> Int {
  reds = List.filled_by(24, k => color_of(tab, top + vec2(0, F32(k))).r)
  List.filled_by(20, k => reds[k + 2] - max(reds[k], reds[k + 4])).count(rise => rise > 22)
}

test "flecks streak the fast water beside the boot" {
  set_time_limit(20m)
  tab = open_page(has_gpu: true)
  expect List.filled_by(6, k => pale_lines(tab, vec2(200 + F32(k) * 9, 52))).sum() >= 3
}

fn is_bluebottle(color: TestColor) -> Bool { color.b > 225 and color.b > color.r + 50 }

// How many of the pixels that are within 16 of a place pass a test, taking every third one.
fn count_near(tab: BrowserTab, at: Vec2, passes: fn(TestColor) -> Bool) -> Int {
  List
    .filled_by(121, k => color_of(tab, at + vec2(F32(k % 11 - 5), F32(k / 11 - 5)) * 3))
    .count(passes)
}

test "a touch on the water scatters blue flies there" {
  set_time_limit(20m)
  tab = open_page(has_gpu: true)
  expect count_near(tab, vec2(40, 60), is_bluebottle) == 0
  touch(tab, vec2(40, 60))
  redraw(tab)
  expect count_near(tab, vec2(40, 60), is_bluebottle) > 0
}

fn is_trout(color: TestColor) -> Bool { color.r > color.b + 20 and color.r > color.g - 5 }

test "every trout is drawn where it is, with its body behind its snout" {
  set_time_limit(20m)
  tab = open_page(has_gpu: true)
  school = Stream.opening().trout
  expect school.size == 10
  for trout in school { expect is_trout(color_around(tab, trout.body.spine[4], 1)) }
}

// The mean color in the hearts of a trout's petals.
fn flower_color(tab: BrowserTab, stream: Stream, trout: Int) -> TestColor {
  petals = stream.traces.petals.filter(petal => petal.trout == trout and petal.is_catch)
  mean_of(petals.map(petal => color_of(tab, petal.root.mix(petal.tip, 0.75))))
}

test "darts draw a flower in each trout's own color" {
  set_time_limit(20m)
  (tab, stream) = (open_page(has_gpu: true), Stream.opening())
  (pink, yellow, blue) =
    (flower_color(tab, stream, 0), flower_color(tab, stream, 1), flower_color(tab, stream, 2))
  expect pink.r > pink.g and pink.b > pink.g
  expect yellow.r > yellow.b + 20 and yellow.g > yellow.b + 20
  expect blue.b > 130 and blue.b > blue.r + 40
}

// Lets the page run for a while without drawing, and then pauses it and draws it.
fn play_for(tab: BrowserTab, time: Duration) {
  tab.click("Play")
  wait(time)
  tab.click("Pause")
  wait(300ms)
  redraw(tab)
}

test "a trout that loses its lie leaves a line of arrows, and the news says where it went" {
  set_time_limit(20m)
  tab = open_page(has_gpu: true)
  expect tab.texts(css(".news h2")) == ["Morning: olives are hatching"]
  drag(tab, vec2(235, 8), vec2(235, 240))
  tab.set_frame_rate(60)
  play_for(tab, 6s)

  var stream = Stream.opening()
  stream.habitat.remove_obstacle(0)
  stream.habitat.survey()
  stream.run_for(6)
  tracks = stream.traces.tracks.filter(track => track.trout == 0)
  arrows = mean_of(tracks.map(track => color_of(tab, track.at + track.heading * 1.5)))
  expect arrows.r > 200 and arrows.r > arrows.g + 40
  expect tab.texts(css(".news li")).first()
    == stream.traces.news.last().map(news => words.story_of(news).text)
  expect stream.traces.news.any(news => news is :ousted(0, _, :behind_stone))
}

// How much the water's paleness varies with the distance from a place, from 32 to 48 cm away. Each
// distance is averaged around its circle, which evens out the pebbles and flecks.
fn ringing(tab: BrowserTab, center: Vec2) -> Int {
  reds = List.filled_by(
    9,
    out => mean_of(
      List.filled_by(16, k => color_of(tab, center + direction(F32(k) * 0.39) * F32(32 + out * 2)))
    ).r,
  )
  (reds.max() else 0) - (reds.min() else 0)
}

test "a dropped stone makes rings" {
  set_time_limit(20m)
  tab = open_page(has_gpu: true)
  expect ringing(tab, vec2(110, 30)) < 15
  tab.click("Stone")
  touch(tab, vec2(110, 30))
  wait(50ms)
  play_for(tab, 800ms)
  expect ringing(tab, vec2(110, 30)) > 25
}

test "night is dark and blue, with fireflies over the banks" {
  set_time_limit(20m)
  tab = open_page(has_gpu: true)
  by_day = color_around(tab, vec2(120, 40), 8)
  tab.set_frame_rate(15)
  tab.click("Fast forward")
  play_for(tab, 47s)
  expect tab.texts(css(".news h2")) == ["Night: little but midges"]
  by_night = color_around(tab, vec2(20, 0), 6)
  expect by_night.g < by_day.g * 7 / 10 and by_night.b > by_night.g

  // The page's clock may be a frame or two from this, but a firefly is slow.
  swarm = fireflies.swarm(Scene(Viewport(800, 500), 75.0 + 47.0 * 4.0))
  lit = swarm.filter(
    firefly => firefly.brightness > 0.9 and 10 < firefly.at.x < 790 and firefly.at.y.abs() < 240
  )
  expect mean_of(lit.map(firefly => color_of(tab, firefly.at))).g > 120
}
