// A followed trout's card leaves the trout in view.
import shading { Vec2, vec2 }
import test_tabs { BoundingBox, BrowserTab, css, wait }
import ../page/words
import ../picture/viewport { Viewport }
import ../stream/stream { Stream }
import ./visitor { Device, move_to, open_page, pixel_of, press, touch, use_button }

with test_tabs

fn follow(tab: BrowserTab, device: Device, trout: Int) {
  for label in ["Pecking order", "Follow {words.name_of(trout)}"] {
    wait(600ms)
    use_button(tab, device, label)
  }

  wait(100ms)
}

fn card_in(tab: BrowserTab) -> BoundingBox { tab.bounding_box(css(".portrait")) }

// From a place to the nearest part of the card, in the stream's centimeters.
fn distance_to_card(tab: BrowserTab, at: Vec2) -> F64 {
  (card, picture) = (card_in(tab), tab.bounding_box(css("canvas")))
  (viewport, pixel) = (Viewport(F32(picture.width), F32(picture.height)), pixel_of(tab, at))
  (x, y) = (picture.x + pixel.0, picture.y + pixel.1)
  across = x - x.clamp(card.x, card.x + card.width)
  down = y - y.clamp(card.y, card.y + card.height)
  (across * across + down * down).sqrt() * F64(viewport.pixel)
}

fn covers_toolbar(tab: BrowserTab) -> Bool {
  card_in(tab).overlaps(tab.bounding_box(css(".toolbar")))
}

test "each trout's card is clear of its whole reach, and of the toolbar" {
  set_time_limit(10m)
  (device, size) = each((Device.finger, (390, 844)), (Device.mouse, (1280, 760)))
  (tab, stream) = (open_page(device: device, size: size), Stream.opening())
  for trout in stream.trout {
    follow(tab, device, trout.id)
    home = stream.habitat.home_of(trout.id) else panic("it has no lie")
    expect distance_to_card(tab, home.at) > F64(40 + trout.length)
    expect not covers_toolbar(tab)
  }
}

test "the card stays put while its trout darts" {
  set_time_limit(10m)
  (device, size) = each((Device.finger, (390, 844)), (Device.mouse, (1280, 760)))
  tab = open_page(device: device, size: size)
  follow(tab, device, 0)
  at_first = card_in(tab)
  use_button(tab, device, "Play")
  var darts = 0
  for _ in 0..40 {
    wait(250ms)
    if tab.has_text(css(".doing"), "on a dart") { darts += 1 }
    expect card_in(tab) == at_first
  }

  expect darts > 0
}

const roomy = [
  (390, 844), (360, 740), (844, 390), (768, 1024), (1280, 760), (1920, 1080), (2400, 600),
]

const cramped = [(320, 568), (568, 320), (667, 331), (480, 480)]

test "at its tallest and in any window, a card is clear of the reach, or at least of the lie" {
  set_time_limit(10m)
  (tab, stream) = (open_page(device: :finger, has_gpu: true), Stream.opening())
  tab.tap("Rod")
  for trout in stream.trout {
    tab.resize(1280, 760)
    follow(tab, :finger, trout.id)
    touch(tab, trout.at())
    wait(300ms)
    expect tab.count(css(".refusal")) == 1

    home = stream.habitat.home_of(trout.id) else panic("it has no lie")
    for size in roomy[..] + cramped {
      tab.resize(size.0, size.1)
      wait(100ms)
      expect distance_to_card(tab, home.at)
        > if roomy.has(size) { F64(40 + trout.length) } else { 0.0 }
      expect not covers_toolbar(tab) and card_in(tab).y >= 0.0
    }
  }
}

test "a card makes way when its trout's lie is dragged toward it" {
  set_time_limit(10m)
  tab = open_page(size: (390, 844))
  var stream = Stream.opening()
  follow(tab, :mouse, 2)
  press(tab, vec2(450, -92))
  for step in 1..=25 {
    to = vec2(450 - F32(step) * 10, -92)
    move_to(tab, to)
    wait(300ms)
    stream.habitat.move_obstacle(2, to)
    stream.habitat.survey()
    home = stream.habitat.home_of(2) else panic("it has lost its lie")
    expect distance_to_card(tab, home.at) > F64(40 + stream.trout[2].length)
  }
}
