import ../rules/drift { Insect }

fn lies_among(standing: [Obstacle], known: [Lie]) -> List<Lie> {
  var next_id = known.size
  survey(Current(standing), standing, known, edit next_id)
}

fn boot_at(x: F32, y: F32) -> Obstacle {
  Obstacle { id: 0, kind: :boot, at: vec2(x, y), radius: obstacles.boot_radius }
}

test "a bare stream only has lies along its banks" {
  found = lies_among([], [])
  expect found.size > 8 and found.all(lie => channel.to_bank(lie.at) < 45)
}

test "the best lie is behind the boot, and is worth far more than any in a bare stream" {
  (best, bare) = (lies_among([boot_at(300, 0)], [])[0], lies_among([], [])[0])
  expect 350 < best.at.x < 470 and best.at.y.abs() < 33
  expect best.profit(36, best.promise) > 2 * bare.profit(36, bare.promise)
}

test "a lie follows a boot that's nudged, but not one that's carried off" {
  before = lies_among([boot_at(300, 0)], [])
  expect lies_among([boot_at(310, 8)], before)[0].id == before[0].id
  expect not lies_among([boot_at(600, 0)], before).any(lie => lie.id == before[0].id)
}

test "only insects that are coming a lie's way count as its food" {
  var drift = Drift(), fed = Lie { id: 0, at: vec2(300, 0), speed: 0, promise: 0, food: 0 }
  var upstream = Lie { ..fed, at: vec2(200, 0) }, aside = Lie { ..fed, at: vec2(300, 110) }
  drift.add(Insect { species: :olive, at: vec2(240, 20) })
  fed.watch(drift, Current([]), 1)
  upstream.watch(drift, Current([]), 1)
  aside.watch(drift, Current([]), 1)
  expect fed.food > 1 and upstream.food == 0 and aside.food == 0
}
