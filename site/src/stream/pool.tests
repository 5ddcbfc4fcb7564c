import ./obstacles { boots_at, dam }

// Follows the way to the net a centimeter at a time, and returns how far that was.
fn swim_in(standing: [Obstacle], from: Vec2) -> F32 {
  var pool = Pool(standing, from), at = from, swum: F32 = 0
  while (at - pool.berth).length() > 1 {
    way = pool.way_from(at) else panic("no way")
    at += (way.toward - at).normalize_or_zero()
    swum += 1
    expect obstacles.clearance(standing, at) > 8 and swum < 1500
  }

  expect swum.is_near(pool.way_from(from)?.distance else 0, 5 + swum * 0.05)
  swum
}

test "the net is halfway along the far bank, and there's a clear way to it from all over" {
  from = vec2(F32(each(20, 160, 310, 580, 780)), F32(each(-130, 0, 130)))
  berth = Pool(obstacles.opening(), from).berth
  expect (berth - vec2(385, -150)).length() < 12 and 25 < channel.to_bank(berth) < 45
  expect swim_in(obstacles.opening(), from) < (berth - from).length() * 1.2
}

test "the way goes around the end of a wall" { expect swim_in(dam(500, 5), vec2(600, -150)) > 600 }

test "below a dam, the net comes to the trout's side of it" {
  berth = Pool(dam(500, 6), vec2(700, 0)).berth
  expect 500 < berth.x < 580 and channel.to_bank(berth) < 45
  expect swim_in(dam(500, 6), vec2(700, 0)) < 260
}

test "the net reaches out to a trout that's shut in" {
  ring = boots_at(List.filled_by(10, k => vec2(400, 0) + shading.direction(F32(k) * 0.628) * 95))
  expect swim_in(ring, vec2(400, 30)) < 90
}
