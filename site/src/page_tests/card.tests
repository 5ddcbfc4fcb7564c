// A followed trout's card tells of that trout, and leaves it in view.
import shading { Vec2, direction, vec2 }
import test_tabs { BoundingBox, BrowserTab, css, wait }
import ../page/words
import ../picture/thoughts
import ../picture/viewport { Viewport }
import ../stream/stream { Stream }
import ./angler { get_a_take, land, seam, take_up_rod }
import ./pixels { color_of, mean_of, redraw }
import ./visitor { Device, move_to, open_page, pixel_of, press, touch, under_pixel, use_button }

with test_tabs

test "touching a trout shows its card, its reach and its verdict on each insect" {
  set_time_limit(20m)
  tab = open_page(has_gpu: true)
  var stream = Stream.opening()
  trout = copy stream.trout[0]
  touch(tab, vec2(305, 50))
  stream.scatter(vec2(305, 50), 7)
  touch(tab, trout.body.middle())
  redraw(tab)
  expect tab.texts(css(".portrait h2")) == ["Bramble, {trout.length} cm"]
  expect tab.texts(css(".reserve"))
    == ["{stream.ledger.reserve(0).with_commas()} energy, {trout.meals} meals"]

  circles = thoughts.circles(stream, trout)
  home = stream.habitat.home_of(0)?.at else panic("no home")
  reach = List.filled_by(40, k => color_of(tab, home + direction(F32(k)) * F32(40 + trout.length)))
  expect reach.count(color => color.r > 200 and color.r > color.g + 60) > 10
  wanted = circles.filter(circle => circle.color.g > 0.9 and circle.color.r < 0.2)
  ringed = mean_of(wanted.map(circle => color_of(tab, circle.at + vec2(8, 0))))
  expect ringed.g > 200 and ringed.g > ringed.r + 60

  tab.click("Stop following")
  expect tab.count(css(".portrait")) == 0
}

test "touching another trout follows that one, and touching it again puts the card away" {
  set_time_limit(10m)

  // With no GPU, the notice that says so would cover both trout.
  tab = open_page(has_gpu: true)
  for (x, title) in [(330.0, "Bramble, 56 cm"), (418.0, "Duchess, 50 cm")] {
    touch(tab, under_pixel(tab, x, 258.0))
    wait(100ms)
    expect tab.texts(css(".portrait h2")) == [title]
  }

  touch(tab, under_pixel(tab, 418.0, 258.0))
  wait(100ms)
  expect tab.count(css(".portrait")) == 0
}

test "in a large window, the card follows a trout from the take until it's kept" {
  set_time_limit(10m)
  tab = open_page(size: (1920, 1080))
  follow(tab, :mouse, 0)
  take_up_rod(tab, :mouse)
  cast = under_pixel(tab, 499.0, 684.0)
  get_a_take(tab, :mouse, at: cast)
  wait(300ms)
  expect tab.texts(css(".doing")) == ["Mouthing the angler's fly."]
  touch(tab, cast)
  wait(300ms)
  expect tab.texts(css(".doing")) == ["Fighting the line."]
  land(tab, :mouse)
  wait(300ms)
  expect tab.texts(css(".doing")) == ["Lying in the net."]

  expect tab.texts(css(".bout small")) == ["Swims off in 20 s"]
  wait(5s)
  expect tab.texts(css(".bout small")) == ["Swims off in 15 s"]
  tab.click("Pause")
  wait(30s)
  expect tab.texts(css(".bout small")) == ["Swims off in 15 s"]
  tab.click("Keep")
  wait(300ms)
  expect tab.count(css(".portrait")) == 0
}

test "a followed trout's card says that the pattern isn't what's hatching" {
  set_time_limit(10m)
  tab = open_page(device: :finger)
  for label in ["Pecking order", "Follow Bramble", "Rod"] { tab.tap(label) }

  // Mayfly is now where Rod was, so a tap at once would be ignored as a double tap.
  wait(1s)
  tab.tap("Mayfly")
  touch(tab, seam, device: :finger)
  wait(300ms)
  expect tab.texts(css(".refusal")) == ["Refuses the fly: it isn't what's hatching."]
  tab.tap("Olive")
  touch(tab, seam, device: :finger)
  wait(300ms)
  expect tab.count(css(".portrait")) == 1 and tab.count(css(".refusal")) == 0
}

fn follow(tab: BrowserTab, device: Device, trout: Int) {
  for label in ["Pecking order", "Follow {words.name_of(trout)}"] {
    wait(600ms)
    use_button(tab, device, label)
  }

  wait(100ms)
}

fn card_in(tab: BrowserTab) -> BoundingBox { tab.bounding_box(css(".portrait")) }

// From a place to the nearest part of the card, in the stream's centimeters.
fn distance_to_card(tab: BrowserTab, at: Vec2) -> F64 {
  (card, picture) = (card_in(tab), tab.bounding_box(css("canvas")))
  (viewport, pixel) = (Viewport(F32(picture.width), F32(picture.height)), pixel_of(tab, at))
  (x, y) = (picture.x + pixel.0, picture.y + pixel.1)
  across = x - x.clamp(card.x, card.x + card.width)
  down = y - y.clamp(card.y, card.y + card.height)
  (across * across + down * down).sqrt() * F64(viewport.pixel)
}

fn covers_toolbar(tab: BrowserTab) -> Bool {
  card_in(tab).overlaps(tab.bounding_box(css(".toolbar")))
}

test "each trout's card is clear of its whole reach, and of the toolbar" {
  set_time_limit(10m)
  (device, size) = each((Device.finger, (390, 844)), (Device.mouse, (1280, 760)))
  (tab, stream) = (open_page(device: device, size: size), Stream.opening())
  for trout in stream.trout {
    follow(tab, device, trout.id)
    home = stream.habitat.home_of(trout.id) else panic("it has no lie")
    expect distance_to_card(tab, home.at) > F64(40 + trout.length)
    expect not covers_toolbar(tab)
  }
}

test "the card stays put while its trout darts" {
  set_time_limit(10m)
  (device, size) = each((Device.finger, (390, 844)), (Device.mouse, (1280, 760)))
  tab = open_page(device: device, size: size)
  follow(tab, device, 0)
  at_first = card_in(tab)
  use_button(tab, device, "Play")
  var darts = 0
  for _ in 0..40 {
    wait(250ms)
    if tab.has_text(css(".doing"), "on a dart") { darts += 1 }
    expect card_in(tab) == at_first
  }

  expect darts > 0
}

const roomy = [
  (390, 844), (360, 740), (844, 390), (768, 1024), (1280, 760), (1920, 1080), (2400, 600),
]

const cramped = [(320, 568), (568, 320), (667, 331), (480, 480)]

test "at its tallest and in any window, a card is clear of the reach, or at least of the lie" {
  set_time_limit(10m)
  (tab, stream) = (open_page(device: :finger, has_gpu: true), Stream.opening())
  tab.tap("Rod")
  for trout in stream.trout {
    tab.resize(1280, 760)
    follow(tab, :finger, trout.id)
    touch(tab, trout.at())
    wait(300ms)
    expect tab.count(css(".refusal")) == 1

    home = stream.habitat.home_of(trout.id) else panic("it has no lie")
    for size in roomy[..] + cramped {
      tab.resize(size.0, size.1)
      wait(100ms)
      expect distance_to_card(tab, home.at)
        > if roomy.has(size) { F64(40 + trout.length) } else { 0.0 }
      expect not covers_toolbar(tab) and card_in(tab).y >= 0.0
    }
  }
}

test "a card makes way when its trout's lie is dragged toward it" {
  set_time_limit(10m)
  tab = open_page(size: (390, 844))
  var stream = Stream.opening()
  follow(tab, :mouse, 2)
  press(tab, vec2(450, -92))
  for step in 1..=25 {
    to = vec2(450 - F32(step) * 10, -92)
    move_to(tab, to)
    wait(300ms)
    stream.habitat.move_obstacle(2, to)
    stream.habitat.survey()
    home = stream.habitat.home_of(2) else panic("it has lost its lie")
    expect distance_to_card(tab, home.at) > F64(40 + stream.trout[2].length)
  }
}

test "a followed trout's card stays clear of the toolbar, with the patterns or without" {
  set_time_limit(4m)
  tab = open_page()
  for label in ["Pecking order", "Follow Bramble", each("Flies", "Rod")] { tab.click(label) }
  for width in [320, 390, 650, 900, 1121, 1280, 1401, 1601, 1920] {
    tab.resize(width, 720)
    (card, bar) = (tab.bounding_box(css(".portrait")), tab.bounding_box(css(".toolbar")))
    expect not card.overlaps(bar)
  }
}
