import ./obstacles

// The places that a trout goes through in a well played fight, with the fight as it then stood.
fn path_from(at: Vec2, length: Int) -> List<(Fight, Vec2)> {
  habitat = Habitat(obstacles.opening())
  pool = Frozen.of(Pool(habitat.obstacles, at))
  var struggle = Struggle { pattern: :olive, setting: :midstream, pool }
  var body = Body(at, F32(length)), fight = Fight(length), path = List<(Fight, Vec2)>()
  loop {
    fight.hold(not fight.is_running)
    struggle.fight(edit body, fight, habitat, 1.0 / 60.0)
    path.push((fight, body.snout()))
    if fight.step(true, 10) is not none { return path }
  }
}

test "from any lie, a trout runs in the middle of the picture, and holding brings it to the net" {
  lies = Habitat(obstacles.opening()).lies
  path = path_from(lies[each(0..lies.size)].at, each(30, 60))
  expect (path[path.size - 1].1 - vec2(385, -145)).length() < 3
  expect path[120..].all(((_, at)) => 195 < at.x < 605 and at.y < 90)

  var run: F32 = 0
  for k in 1..path.size {
    if path[k].0.is_running { run += (path[k].1 - path[k - 1].1).length() }
  }

  expect run * 60 / F32(path.count(((fight, _)) => fight.is_running)) > 70
}
