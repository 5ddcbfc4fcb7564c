fn drift_of(species: [Species]) -> Drift {
  var drift = Drift()
  for one in species { drift.add(Insect { species: one, at: Vec2.zero() }) }
  drift
}

test "an insect can only be eaten once" {
  var drift = drift_of([:olive, :mayfly])
  expect drift.eat(1) == 340
  expect drift.eat(1) is none
  expect (drift.adrift(), drift.eaten) == (120, 340)
}

test "moving an insect that was eaten doesn't bring it back" {
  var drift = drift_of([:olive])
  _ = drift.eat(0)
  drift.move(0, Vec2 { x: 300.0, y: 0.0 })
  expect drift.insects.is_empty()
}

test "an insect that was washed away feeds nobody, and its number isn't used again" {
  var drift = drift_of([:sedge])
  drift.wash_away(0)
  drift.add(Insect { species: :midge, at: Vec2.zero() })
  expect drift.eat(0) is none
  expect (drift.arrived, drift.adrift(), drift.washed_away) == (260, 60, 200)
}
