// In this window, a pixel is a centimeter.
const window = Layout {
  size: vec2(800, 500),
  dock: Area { left: 10, top: 84, right: 790, bottom: 490 },
  toolbar: Area { left: 24, top: 444, right: 776, bottom: 490 },
}

test "a card stays in any corner while that's clear of the reach" {
  for present in Corner.all { expect window.corner_for(vec2(400, 0), present) == present }
}

// The card's room ends at 258, and the longest reach is a meter.
test "a card leaves its corner for the first clear one, once the reach is within 2 cm of it" {
  expect window.corner_for(vec2(361, 100), :bottom_left) == :bottom_left
  expect window.corner_for(vec2(359, 100), :bottom_left) == :bottom_right
}

test "a card covers the pixels at its top and left edges, and not those at its bottom and right" {
  layout = Layout { ..window, card: Area { left: 10, top: 300, right: 258, bottom: 436 } }
  expect layout.is_on_card(vec2(10, 300)) and layout.is_on_card(vec2(257, 435))
  expect not layout.is_on_card(vec2(258, 300)) and not layout.is_on_card(vec2(10, 436))
  expect not window.is_on_card(vec2(10, 300))
}
