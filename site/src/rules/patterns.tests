test "a trout refuses for the first reason that applies" {
  expect refusal(:mayfly, true, [:mayfly], 45, :olive) == :startled
  expect refusal(:mayfly, false, [:sedge, :mayfly], 45, :olive) == :hooked_before
  expect refusal(:mayfly, false, [:sedge], 45, :olive) == :not_hatching
  expect refusal(:mayfly, false, [:sedge], 44, :olive) is none
  expect refusal(:mayfly, false, [:sedge], 60, :mayfly) is none
}

test "each pattern imitates the insect of its own name" {
  expect Pattern.all.map(pattern => pattern.imitates.name) == ["midge", "olive", "sedge", "mayfly"]
  expect Pattern.all.all(pattern => pattern.name == pattern.imitates.name)
}

test "a dart that costs 60 isn't made for a midge pattern, and is for an olive" {
  (pattern, cost) = each<(Pattern, Int?)>((:midge, none), (:olive, 60))
  worth = pattern.imitates.worth
  chance = darts.Chance { prey: :fly(1), worth, distance: 50, millis: 600, current: 60 }
  expect darts.choose([chance], 40, 1000)?.cost == cost
}
