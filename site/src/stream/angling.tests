import shading { vec2 }
import ./obstacles
import ./stream { Stream }

test "a fly drifts just as an insect does, and is withdrawn where that would be washed away" {
  var stream = Stream(obstacles.opening())

  // The second insect has the same number as the first cast, and so wriggles alike.
  stream.scatter(vec2(60, 60), 2)
  stream.cast(:olive, stream.ledger.drift.insects[1].at)
  while stream.ledger.drift.insects.get(1) is some(insect) {
    expect stream.rod.fly()?.at == insect.at
    stream.step()
  }

  expect stream.rod.stage is :idle and stream.steps > 300
}

test "casting again replaces the fly, and a cast at the bank withdraws it" {
  var stream = Stream([])
  stream.cast(:olive, vec2(100, 0))
  stream.cast(:sedge, vec2(200, 50))
  expect stream.rod.fly() is some(fly) and (fly.pattern, fly.at) == (:sedge, vec2(200, 50))
  stream.cast(:sedge, vec2(200, 220))
  expect stream.rod.stage is :idle
}

test "a fly adds nothing to either side of the accounts" {
  var fished = Stream(obstacles.opening()), quiet = Stream(obstacles.opening())
  fished.cast(:mayfly, vec2(60, 60))
  for _ in 0..30 {
    fished.run_for(1)
    quiet.run_for(1)
    (with_fly, without) = (fished.ledger.drift, quiet.ledger.drift)
    expect with_fly.insects == without.insects
    expect (with_fly.arrived, with_fly.washed_away) == (without.arrived, without.washed_away)
  }
}
