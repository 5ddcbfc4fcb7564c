// A followed trout's card leaves the trout in view.
import shading { Vec2, vec2 }
import test_tabs { BoundingBox, BrowserTab, css, wait }
import ./page/words
import ./rod { Device, open_for, pixel_of, use_button }
import ./stream/stream { Stream }

with test_tabs

fn follow(tab: BrowserTab, device: Device, trout: Int) {
  for label in ["Pecking order", "Follow {words.name_of(trout)}"] {
    wait(600ms)
    use_button(tab, device, label)
  }

  wait(100ms)
}

fn card_in(tab: BrowserTab) -> BoundingBox { tab.bounding_box(css(".portrait")) }

// From a place to the nearest part of the card, in the stream's centimeters.
fn distance_to_card(tab: BrowserTab, at: Vec2) -> F64 {
  (card, (x, y), (x_beside, y_beside)) =
    (card_in(tab), pixel_of(tab, at), pixel_of(tab, at + vec2(1, 0)))
  (across, down) =
    (x - x.clamp(card.x, card.x + card.width), y - y.clamp(card.y, card.y + card.height))
  (across * across + down * down).sqrt() / ((x_beside - x).abs() + (y_beside - y).abs())
}

fn covers_toolbar(tab: BrowserTab) -> Bool {
  card_in(tab).overlaps(tab.bounding_box(css(".toolbar")))
}

test "each trout's card is clear of its whole reach, and of the toolbar" {
  set_time_limit(10m)
  (device, size) = each((Device.finger, (390, 844)), (Device.mouse, (1280, 760)))
  (tab, stream) = (open_for(device, size: size), Stream.opening())
  for trout in stream.trout {
    follow(tab, device, trout.id)
    home = stream.habitat.home_of(trout.id) else panic("it has no lie")
    expect distance_to_card(tab, home.at) > F64(40 + trout.length)
    expect not covers_toolbar(tab)
  }
}

test "the card stays put while its trout darts" {
  set_time_limit(10m)
  (device, size) = each((Device.finger, (390, 844)), (Device.mouse, (1280, 760)))
  tab = open_for(device, size: size)
  follow(tab, device, 0)
  at_first = card_in(tab)
  use_button(tab, device, "Play")
  var darts = 0
  for _ in 0..40 {
    wait(250ms)
    if tab.has_text(css(".doing"), "on a dart") { darts += 1 }
    expect card_in(tab) == at_first
  }

  expect darts > 0
}
