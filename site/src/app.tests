import shading { Vec2, direction, vec2 }
import test_tabs { BrowserTab, TestColor, css, open_tab, wait }
import ./page/words
import ./page_tests/pixels { color_around, color_of, is_water, mean_of, redraw }
import ./page_tests/visitor { drag, open_page, pixel_of, press_times, touch, under_pixel }
import ./picture/fireflies
import ./picture/scene { Scene }
import ./picture/thoughts
import ./picture/viewport { Viewport }
import ./stream/obstacles
import ./stream/stream { Stream }

with test_tabs

test "blue-green water runs between grassy banks" {
  set_time_limit(20m)
  tab = open_page(has_gpu: true)
  water = color_around(tab, vec2(120, 40), 8)
  expect water.g > water.r + 20 and water.b > water.r + 10
  for y in [-225, 215] {
    grass = color_around(tab, vec2(400, F32(y)), 8)
    expect grass.g > grass.r and grass.g > grass.b + 25
  }
}

test "a browser with no GPU is told what's missing" {
  set_time_limit(4m)
  tab = open_tab("/")
  expect tab.is_visible("This page needs WebGPU.")
}

fn is_leather(color: TestColor) -> Bool { color.r > color.g + 20 and color.g > color.b + 10 }

test "the boot and the stones are drawn, and can be dragged" {
  set_time_limit(20m)
  tab = open_page(has_gpu: true)
  (boot, stone) = (vec2(230, 14), vec2(520, 72))
  expect is_leather(color_around(tab, boot, 3)) and not is_water(color_around(tab, stone, 4))

  drag(tab, boot, vec2(130, 60))
  drag(tab, stone, vec2(720, 60))
  redraw(tab)
  expect is_water(color_around(tab, boot, 8)) and is_leather(color_around(tab, vec2(130, 60), 3))
  expect is_water(color_around(tab, stone, 8)) and not is_water(color_around(tab, vec2(720, 60), 4))
}

test "the stream is drawn again as it was, after the GPU is lost" {
  set_time_limit(20m)
  tab = open_page(has_gpu: true)
  drag(tab, vec2(230, 14), vec2(130, 60))
  tab.lose_gpu(missing_for: 1s)
  wait(2s)
  redraw(tab)
  expect is_leather(color_around(tab, vec2(130, 60), 3))
}

// Thirty pixels in a row, which begins at a place.
fn row_from(tab: BrowserTab, at: Vec2) -> List<TestColor> {
  List.filled_by(30, k => color_of(tab, at + vec2(F32(k), 0)))
}

test "the water moves once it's playing, and the land doesn't" {
  set_time_limit(20m)
  tab = open_page(has_gpu: true)
  (water, land) = (vec2(20, 40), vec2(400, 235))
  (water_before, land_before) = (row_from(tab, water), color_of(tab, land))
  redraw(tab)
  expect row_from(tab, water) == water_before

  tab.click("Play")
  wait(150ms)
  redraw(tab)
  water_after = row_from(tab, water)
  expect List.filled_by(30, k => (water_after[k].g - water_before[k].g).abs()).sum() > 60
  expect color_of(tab, land) == land_before
}

fn is_bluebottle(color: TestColor) -> Bool { color.b > 225 and color.b > color.r + 50 }

// How many of the pixels that are within 16 of a place pass a test, taking every third one.
fn count_near(tab: BrowserTab, at: Vec2, passes: fn(TestColor) -> Bool) -> Int {
  List
    .filled_by(121, k => color_of(tab, at + vec2(F32(k % 11 - 5), F32(k / 11 - 5)) * 3))
    .count(passes)
}

test "a touch on the water scatters blue flies there" {
  set_time_limit(20m)
  tab = open_page(has_gpu: true)
  expect count_near(tab, vec2(40, 60), is_bluebottle) == 0
  touch(tab, vec2(40, 60))
  redraw(tab)
  expect count_near(tab, vec2(40, 60), is_bluebottle) > 0
}

fn is_trout(color: TestColor) -> Bool { color.r > color.b + 20 and color.r > color.g - 5 }

test "every trout is drawn where it is, with its body behind its snout" {
  set_time_limit(20m)
  tab = open_page(has_gpu: true)
  school = Stream.opening().trout
  expect school.size == 10
  for trout in school { expect is_trout(color_around(tab, trout.body.spine[4], 1)) }
}

// The mean color in the hearts of a trout's petals.
fn flower_color(tab: BrowserTab, stream: Stream, trout: Int) -> TestColor {
  petals = stream.traces.petals.filter(petal => petal.trout == trout and petal.is_catch)
  mean_of(petals.map(petal => color_of(tab, petal.root.mix(petal.tip, 0.75))))
}

test "darts draw a flower in each trout's own color" {
  set_time_limit(20m)
  (tab, stream) = (open_page(has_gpu: true), Stream.opening())
  (pink, yellow, blue) =
    (flower_color(tab, stream, 0), flower_color(tab, stream, 1), flower_color(tab, stream, 2))
  expect pink.r > pink.g and pink.b > pink.g
  expect yellow.r > yellow.b + 20 and yellow.g > yellow.b + 20
  expect blue.b > 130 and blue.b > blue.r + 40
}

test "the Boot tool drops a boot with a dark wake behind it, and the bank takes it away" {
  set_time_limit(20m)
  tab = open_page(has_gpu: true)
  open_water = color_around(tab, vec2(130, 50), 6)
  tab.click("Boot")
  touch(tab, vec2(60, 50))

  // Until it has landed, its pale lace reaches over the wake.
  wait(300ms)
  redraw(tab)
  expect is_leather(color_around(tab, vec2(60, 50), 3))
  expect color_around(tab, vec2(130, 50), 6).g < open_water.g - 12
  drag(tab, vec2(60, 50), vec2(60, 230))
  redraw(tab)
  expect is_water(color_around(tab, vec2(60, 50), 8))
}

test "the keyboard throws stones in, until the stream is full" {
  set_time_limit(4m)
  tab = open_tab("/")
  full = "The stream is full. Drag something out onto the bank first."
  press_times(tab, "s", 9)
  wait(50ms)
  expect not tab.is_visible(full)
  tab.press("b")
  wait(50ms)
  expect tab.is_visible(full)
}

test "the help opens and closes" {
  set_time_limit(4m)
  tab = open_tab("/")
  expect tab.texts(css("h1")) == ["Behind the Old Boot"]
  tab.click("Help")
  expect tab.is_visible("Throw in a boot") and tab.has_text(css(".help"), "To fish, choose Rod")
  expect tab.has_text(css(".help"), "A released trout goes back to the lie that it was caught from")
  tab.click("Back to the water")
  expect not tab.is_visible("Throw in a boot")
}

// Lets the page run for a while without drawing, and then pauses it and draws it.
fn play_for(tab: BrowserTab, time: Duration) {
  tab.click("Play")
  wait(time)
  tab.click("Pause")
  wait(300ms)
  redraw(tab)
}

test "a trout that loses its lie leaves a line of arrows, and the news says where it went" {
  set_time_limit(20m)
  tab = open_page(has_gpu: true)
  expect tab.texts(css(".news h2")) == ["Morning: olives are hatching"]
  drag(tab, vec2(235, 8), vec2(235, 240))
  tab.set_frame_rate(60)
  play_for(tab, 6s)

  var stream = Stream.opening()
  stream.habitat.remove_obstacle(0)
  stream.habitat.survey()
  stream.run_for(6)
  tracks = stream.traces.tracks.filter(track => track.trout == 0)
  arrows = mean_of(tracks.map(track => color_of(tab, track.at + track.heading * 1.5)))
  expect arrows.r > 200 and arrows.r > arrows.g + 40
  expect tab.texts(css(".news li")).first()
    == stream.traces.news.last().map(news => words.story_of(news).text)
  expect stream.traces.news.any(news => news is :ousted(0, _, :behind_stone))
}

test "touching a trout shows its card, its reach and its verdict on each insect" {
  set_time_limit(20m)
  tab = open_page(has_gpu: true)
  var stream = Stream.opening()
  trout = copy stream.trout[0]
  touch(tab, vec2(305, 50))
  stream.scatter(vec2(305, 50), 7)
  touch(tab, trout.body.middle())
  redraw(tab)
  expect tab.texts(css(".portrait h2")) == ["Bramble, {trout.length} cm"]
  expect tab.texts(css(".reserve"))
    == ["{stream.ledger.reserve(0).with_commas()} energy, {trout.meals} meals"]

  circles = thoughts.circles(stream, trout)
  home = stream.habitat.home_of(0)?.at else panic("no home")
  reach = List.filled_by(40, k => color_of(tab, home + direction(F32(k)) * F32(40 + trout.length)))
  expect reach.count(color => color.r > 200 and color.r > color.g + 60) > 10
  wanted = circles.filter(circle => circle.color.g > 0.9 and circle.color.r < 0.2)
  ringed = mean_of(wanted.map(circle => color_of(tab, circle.at + vec2(8, 0))))
  expect ringed.g > 200 and ringed.g > ringed.r + 60

  tab.click("Stop following")
  expect tab.count(css(".portrait")) == 0
}

test "the pecking order has the largest first, and a name follows its trout" {
  set_time_limit(4m)
  tab = open_page()
  tab.click("Pecking order")
  school = Stream.opening().trout.sorted_by(trout => -trout.length)
  expect tab.texts(css("td:nth-child(1)")) == school.map(trout => words.name_of(trout.id))
  expect tab.texts(css("td:nth-child(2)")) == school.map(trout => "{trout.length}")
  expect tab.texts(css("td:nth-child(3)"))[..3]
    == ["behind the boot", "behind the boot", "behind a stone"]
  tab.click("Follow Duchess")
  expect tab.texts(css(".portrait h2")) == ["Duchess, {school[1].length} cm"]
  expect tab.count(css(".records")) == 0
}

test "on a touch phone, the pecking order's four columns fit, with each dot beside its name" {
  set_time_limit(4m)
  tab = open_page(device: :finger)
  tab.tap("Pecking order")
  for (width, height) in [(390, 844), (360, 740), (320, 568), (541, 844), (844, 390)] {
    tab.resize(width, height)
    wait(1s)
    expect tab.texts(css(".pecking th")) == ["Trout", "cm", "Lie", "Energy"]
    expect not tab.overflows_horizontally(css(".pecking"))
    expect tab.bounding_boxes(css(".pecking :is(td, th)"))
      .all(cell => cell.x + cell.width <= F64(width))

    // A name that had dropped to a second line would leave its dot above the middle.
    (names, dots) =
      (tab.bounding_boxes(css(".pecking .link")), tab.bounding_boxes(css(".pecking .dot")))
    expect names.size == 10
    for k, name in names {
      expect (dots[k].y + dots[k].height / 2.0).is_near(name.y + name.height / 2.0, 3.0)
    }
  }
}

test "the accounts show the ledger's figures, and both sides agree" {
  set_time_limit(4m)
  tab = open_page()
  tab.click("Pecking order")
  ledger = Stream.opening().ledger
  total = ledger.drift.arrived + ledger.brought
  figures = [
    total, ledger.drift.arrived, 16_240, total, ledger.drift.adrift(), ledger.drift.washed_away,
    ledger.in_trout(), ledger.swimming, ledger.darting, ledger.growing, 0, 0, 0,
  ]
  expect tab.texts(css(".accounts dd")) == figures.map(units => units.with_commas())
}

test "price tags stand over the lies, and a spate makes the banks worthless" {
  set_time_limit(4m)
  tab = open_page()
  tab.click("What each lie is worth")
  wait(300ms)
  found = Stream.opening().habitat.lies
  expect tab.count(css(".prices li")) == found.size
  expect tab.count(css(".prices .vacant")) == found.size - 10
  expect tab.texts(css(".prices li"))[0]
    == "+{(found[0].food - 4 - found[0].speed.powi(2) / 62).to_fixed(0)}"
  tag = tab.bounding_boxes(css(".prices li"))[0]
  (x, y) = pixel_of(tab, found[0].at)
  expect (tag.x + tag.width / 2.0 - x).abs() < 1.0 and 0.0 < y - tag.y < 40.0

  tab.type("River", "150")
  tab.click("Play")
  wait(600ms)
  expect tab.count(css(".prices li")) < found.size - 5
}

test "the price tags follow the boot while the stream is paused" {
  set_time_limit(4m)
  tab = open_page()
  tab.click("What each lie is worth")
  drag(tab, vec2(235, 8), vec2(235, 240))
  bare = Stream(obstacles.opening()[1..]).habitat.lies
  expect tab.bounding_boxes(css(".prices li")).map(tag => (tag.x + tag.width / 2.0).round())
    == bare.map(lie => F64(lie.at.x))
}

test "night is dark and blue, with fireflies over the banks" {
  set_time_limit(20m)
  tab = open_page(has_gpu: true)
  by_day = color_around(tab, vec2(120, 40), 8)
  tab.set_frame_rate(15)
  tab.click("Fast forward")
  play_for(tab, 47s)
  expect tab.texts(css(".news h2")) == ["Night: little but midges"]
  by_night = color_around(tab, vec2(20, 0), 6)
  expect by_night.g < by_day.g * 7 / 10 and by_night.b > by_night.g

  // The page's clock may be a frame or two from this, but a firefly is slow.
  swarm = fireflies.swarm(Scene(Viewport(800, 500), 75.0 + 47.0 * 4.0))
  lit = swarm.filter(
    firefly => firefly.brightness > 0.9 and 10 < firefly.at.x < 790 and firefly.at.y.abs() < 240
  )
  expect mean_of(lit.map(firefly => color_of(tab, firefly.at))).g > 120
}

test "green weed trails downstream from its bed" {
  set_time_limit(20m)
  tab = open_page(has_gpu: true)
  (strands, upstream) = (color_around(tab, vec2(478, 130), 3), color_around(tab, vec2(425, 128), 3))
  expect strands.g - strands.b > upstream.g - upstream.b + 12
}

test "the stream is drawn again if the GPU goes and comes back while the tab is hidden" {
  set_time_limit(20m)
  tab = open_page(has_gpu: true)
  tab.hide()
  tab.lose_gpu(missing_for: 1s)
  wait(5s)
  tab.show()
  redraw(tab)
  expect is_leather(color_around(tab, vec2(230, 14), 3))
}

test "a second finger doesn't steal what the first is dragging" {
  set_time_limit(20m)
  tab = open_page(device: :finger, has_gpu: true, size: (800, 500))
  canvas = css("canvas")
  tab.finger_down(canvas, 230.0, 264.0, finger: 1)
  tab.finger_down(canvas, 600.0, 380.0, finger: 2)
  tab.finger_move(canvas, 130.0, 310.0, finger: 1)
  tab.finger_move(canvas, 620.0, 380.0, finger: 2)
  tab.finger_up(finger: 2)
  tab.finger_move(canvas, 60.0, 300.0, finger: 1)
  tab.finger_up(finger: 1)
  redraw(tab)
  expect is_leather(color_around(tab, vec2(60, 50), 3))
}

// How many thin pale lines cross a column of pixels, which runs down from a place.
fn pale_lines(tab: BrowserTab, top: Vec2) -> Int {
  reds = List.filled_by(24, k => color_of(tab, top + vec2(0, F32(k))).r)
  List.filled_by(20, k => reds[k + 2] - max(reds[k], reds[k + 4])).count(rise => rise > 22)
}

test "flecks streak the fast water beside the boot" {
  set_time_limit(20m)
  tab = open_page(has_gpu: true)
  expect List.filled_by(6, k => pale_lines(tab, vec2(200 + F32(k) * 9, 52))).sum() >= 3
}

// How much the water's paleness varies with the distance from a place, from 32 to 48 cm away. Each
// distance is averaged around its circle, which evens out the pebbles and flecks.
fn ringing(tab: BrowserTab, center: Vec2) -> Int {
  reds = List.filled_by(
    9,
    out => mean_of(
      List.filled_by(16, k => color_of(tab, center + direction(F32(k) * 0.39) * F32(32 + out * 2)))
    ).r,
  )
  (reds.max() else 0) - (reds.min() else 0)
}

test "a dropped stone makes rings" {
  set_time_limit(20m)
  tab = open_page(has_gpu: true)
  expect ringing(tab, vec2(110, 30)) < 15
  tab.click("Stone")
  touch(tab, vec2(110, 30))
  wait(50ms)
  play_for(tab, 800ms)
  expect ringing(tab, vec2(110, 30)) > 25
}

test "on a phone the stream runs downward, and a touch lands where it's made" {
  set_time_limit(20m)
  tab = open_page(has_gpu: true)
  tab.resize(400, 800)
  redraw(tab)
  canvas = css("canvas")
  expect is_leather(
    mean_of(List.filled_by(5, k => tab.color_at(canvas, 186.0, 226.0 + F64(k * 2))))
  )
  drag(tab, under_pixel(tab, 186.0, 230.0), under_pixel(tab, 120.0, 130.0))
  redraw(tab)
  expect is_leather(
    mean_of(List.filled_by(5, k => tab.color_at(canvas, 120.0, 126.0 + F64(k * 2))))
  )
  bar = tab.bounding_box(css(".toolbar"))
  expect bar.x >= 0.0 and bar.x + bar.width <= 400.0
}

test "a very wide window still shows the lies by both banks" {
  set_time_limit(4m)
  tab = open_page(size: (1280, 340))
  tab.click("What each lie is worth")
  wait(300ms)

  // A tag stands half its height above its lie.
  lies = tab.bounding_boxes(css(".prices li")).map(tag => tag.y + tag.height * 1.5)
  expect lies.size > 15 and lies.all(y => 0.0 < y < 340.0)
}

test "a window of any shape shows the whole stream, with each price at its lie" {
  set_time_limit(4m)
  (tab, best) = (open_page(), Stream.opening().habitat.lies[0].at)
  tab.click("What each lie is worth")
  sides = [280, 390, 700, 900, 1600, 3800]
  for width in sides {
    for height in sides {
      tab.resize(width, height)
      wait(300ms)
      box = tab.bounding_box(css("canvas"))
      expect box.x >= 0.0 and box.x + box.width <= F64(width)
      expect box.y >= 0.0 and box.y + box.height <= F64(height)
      viewport = Viewport(F32(box.width), F32(box.height))
      expect viewport.camera.size.x >= 800 and viewport.camera.size.y > 389

      (tag, place) = (tab.bounding_boxes(css(".prices li"))[0], viewport.in_window(best))
      expect (tag.x + tag.width / 2.0).is_near(box.x + F64(place.x) * box.width, 1.5)
      expect (tag.y + tag.height * 1.5).is_near(box.y + F64(place.y) * box.height, 1.5)
    }
  }
}

test "the keyboard alone can make room in a full stream" {
  set_time_limit(4m)
  tab = open_page()
  press_times(tab, "s", 9)

  // The crosshair starts in the middle, and the boot is at 235.
  tab.press("tab")
  press_times(tab, "left", 10)
  tab.key_down("space")
  press_times(tab, "down", 25)
  tab.key_up("space")

  full = "The stream is full. Drag something out onto the bank first."
  tab.press("s")
  wait(50ms)
  expect not tab.is_visible(full)
  tab.press("s")
  wait(50ms)
  expect tab.is_visible(full)
}

// One press of an arrow moves the crosshair a fiftieth of the way across the picture.
data Stroke { tool: Str, from: (Int, Int), to: (Int, Int) }

fn stroke_by_pointer(tab: BrowserTab, stroke: Stroke) {
  box = tab.bounding_box(css("canvas"))
  (across, down) = (box.width / 50.0, box.height / 50.0)
  from = under_pixel(tab, F64(stroke.from.0) * across, F64(stroke.from.1) * down)
  drag(tab, from, under_pixel(tab, F64(stroke.to.0) * across, F64(stroke.to.1) * down))
}

fn steer(tab: BrowserTab, from: (Int, Int), to: (Int, Int)) {
  press_times(tab, if to.0 < from.0 { "left" } else { "right" }, (to.0 - from.0).abs())
  press_times(tab, if to.1 < from.1 { "up" } else { "down" }, (to.1 - from.1).abs())
}

fn stroke_by_keys(tab: BrowserTab, stroke: Stroke) {
  tab.focus(css("canvas"))
  steer(tab, (25, 25), stroke.from)
  tab.key_down("space")
  steer(tab, stroke.from, stroke.to)
  tab.key_up("space")
}

// The prices, the trout that's followed and the accounts.
fn figures_on(tab: BrowserTab) -> List<Text> {
  wait(300ms)
  shown = tab.texts(css(".prices li, .portrait h2"))
  tab.click("Pecking order")
  accounts = tab.texts(css(".accounts dd"))
  tab.click("Close")
  shown + accounts
}

// The figures after a visitor has done something, which has to change them.
fn outcome_of(size: (Int, Int), tool: Str, act: fn(BrowserTab)) -> List<Text> {
  tab = open_page(size: size)
  tab.click("What each lie is worth")
  tab.click(tool)
  before = figures_on(tab)
  act(tab)
  after = figures_on(tab)
  tab.close()
  expect after != before
  after
}

test "whatever the pointer does to the stream, the keys do alike" {
  set_time_limit(20m)
  (size, stroke) = each(
    ((800, 500), Stroke { tool: "Flies", from: (15, 26), to: (9, 31) }),   // Moves the boot.
    ((800, 500), Stroke { tool: "Flies", from: (32, 32), to: (45, 48) }),  // Takes a stone out.
    ((800, 500), Stroke { tool: "Flies", from: (8, 30), to: (8, 30) }),    // Scatters flies.
    ((800, 500), Stroke { tool: "Flies", from: (7, 39), to: (7, 39) }),    // Touches a trout.
    ((800, 500), Stroke { tool: "Stone", from: (20, 15), to: (20, 15) }),
    ((500, 800), Stroke { tool: "Boot", from: (20, 8), to: (17, 10) }),
  )
  by_pointer = outcome_of(size, stroke.tool, tab => stroke_by_pointer(tab, stroke))
  expect outcome_of(size, stroke.tool, tab => stroke_by_keys(tab, stroke)) == by_pointer
}

test "a stone stays where it is if the focus moves while the keys are holding it" {
  set_time_limit(4m)
  tab = open_page()
  tab.click("What each lie is worth")
  tab.focus(css("canvas"))
  steer(tab, (25, 25), (15, 26))
  tab.key_down("space")
  wait(300ms)
  before = tab.texts(css(".prices li"))
  tab.focus("River")
  tab.key_up("space")
  tab.focus(css("canvas"))
  steer(tab, (15, 26), (9, 31))
  wait(300ms)
  expect tab.texts(css(".prices li")) == before
}
