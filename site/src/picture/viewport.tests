test "a wide window shows the stream from left to right" {
  viewport = Viewport(1600, 1000)
  expect viewport.place_at(vec2(0, 0)) == vec2(0, -250)
  expect viewport.place_at(vec2(1, 0.5)) == vec2(800, 0)
  expect viewport.in_window(vec2(200, 125)) == vec2(0.25, 0.75)
}

test "a tall window shows it from top to bottom, turned and not mirrored" {
  viewport = Viewport(500, 800)
  expect viewport.place_at(vec2(1, 0)) == vec2(0, -250)
  expect viewport.place_at(vec2(0.5, 1)) == vec2(800, 0)
  expect viewport.in_window(vec2(200, -125)) == vec2(0.75, 0.25)
}
