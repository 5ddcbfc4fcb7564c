const boot = Obstacle { id: 0, kind: :boot, at: vec2(300, 0), radius: obstacles.boot_radius }

// The water that crosses the stream's whole width each second, in square centimeters.
fn discharge(current: Current, x: F32) -> F32 {
  var total: F32 = 0
  for y in -215..215 { total += current.velocity(vec2(x, F32(y))).x }
  total
}

test "open water runs downstream, and is slow by the banks" {
  current = Current([])
  expect 48 < current.velocity(channel.place(400, 0)).x < 58
  expect current.speed(channel.place(400, 0.97)) < 15
}

test "a boot makes slack water behind it, with faster water on both sides" {
  current = Current([boot])
  expect current.speed(vec2(370, 0)) < 10
  expect current.speed(vec2(370, 65)) > 70 and current.speed(vec2(370, -65)) > 70
  expect current.speed(vec2(620, 0)) == Current([]).speed(vec2(620, 0))
}

test "as much water passes the obstacles as comes down the stream" {
  current = Current(obstacles.opening())
  x = each(85, 235, 300, 500, 700)
  expect discharge(current, F32(x)).is_near(discharge(current, -50), 200)
}

test "an obstacle can't be put on the bank or out of view" (x: i16, y: i16) {
  var moved = boot
  moved.move_to(vec2(F32(x), F32(y)))
  expect channel.to_bank(moved.at) > moved.radius and 0 < moved.at.x < channel.length
}
