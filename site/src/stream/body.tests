fn swim(edit body: Body, goal: Vec2, standing: [Obstacle]) {
  body.swim_to(goal, standing, 1.0 / 60.0)
  body.trail(40, Vec2.zero(), 1.0 / 60.0)
}

test "a trout swims around a boot that's dead ahead, and ends up facing upstream" {
  boot = Obstacle { id: 0, kind: :boot, at: vec2(300, 0), radius: 33 }
  (from, to) = each((vec2(150, 0), vec2(400, 0)), (vec2(450, 0), vec2(200, 0)))
  var body = Body(from, 40)
  for _ in 0..600 {
    swim(edit body, to, [boot])
    expect boot.distance_to(body.snout()) > 0
  }

  expect (body.snout() - to).length() < 1
  expect (body.spine[12] - to - vec2(40, 0)).length() < 3
}

test "a dam right across the stream doesn't trap a trout" {
  dam = List.filled_by(9, id => Obstacle {
    id,
    kind: :stone,
    at: vec2(300, F32(id - 4) * 42),
    radius: 24,
  })

  var body = Body(vec2(450, 21), 40)
  for _ in 0..900 { swim(edit body, vec2(150, 21), dam) }
  expect (body.snout() - vec2(150, 21)).length() < 1
}
