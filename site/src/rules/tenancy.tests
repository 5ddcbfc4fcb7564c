// In these tests, a trout's id ends in two digits that are its length.
fn length_of(trout: Int) -> Int { trout % 100 }

fn two_lies() -> Tenancy {
  var tenancy = Tenancy()
  tenancy.replace_lies([(1, Spot { x: 0, y: 0 }), (2, Spot { x: 100, y: 0 })])
  tenancy
}

test "a larger trout turns out a smaller one, and frees its own old lie" {
  var tenancy = two_lies()
  expect tenancy.contest(30, 1, length_of) == :settled
  expect tenancy.contest(45, 2, length_of) == :settled
  expect tenancy.contest(45, 1, length_of) == :ousted(30)
  expect tenancy.holder(1) == 45 and tenancy.holder(2) is none
}

test "a smaller trout yields, and so does one of the same length" {
  var tenancy = two_lies()
  _ = tenancy.contest(40, 1, length_of)
  _ = tenancy.contest(39, 2, length_of)
  expect tenancy.contest(39, 1, length_of) == :yielded(40)
  expect tenancy.contest(140, 1, length_of) == :yielded(40)
  expect tenancy.holder(1) == 40 and tenancy.holder(2) == 39
}

test "a lie that moves keeps its holder, and one that vanishes loses it" {
  var tenancy = two_lies()
  _ = tenancy.contest(40, 1, length_of)
  _ = tenancy.contest(30, 2, length_of)
  tenancy.replace_lies([(1, Spot { x: 20, y: 5 })])
  expect tenancy.homes.keys() == [40]
  expect tenancy.contest(30, 2, length_of) == :no_such_lie
}

test "a lie that crowds another is left out" {
  var tenancy = Tenancy()
  spots = [Spot { x: 0, y: 0 }, Spot { x: 0, y: 83 }, Spot { x: 84, y: 0 }]
  tenancy.replace_lies(List.filled_by(3, k => (k, spots[k])))
  expect tenancy.lies.keys() == [0, 2]
}
