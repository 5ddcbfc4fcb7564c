// A trout of 40 cm swims at 130 cm/s and reaches 80 cm. This dart costs it 10 + 50 * 100 / 100.
const olive = Chance { prey: :insect(7), worth: 120, distance: 50, millis: 500, current: 60 }

test "a trout chases a morsel that it can reach and profit by" {
  dart = choose([olive], 40, 1000) else panic("no dart")
  expect (dart.chance.prey, dart.cost) == (:insect(7), 60)
}

test "a trout lets go what it would be late for, or what's too far away" {
  expect judge(Chance { ..olive, millis: 384 }, 40, 1000) == :out_of_reach
  expect judge(Chance { ..olive, millis: 385 }, 40, 1000) == :worth_chasing
  expect judge(Chance { ..olive, distance: 81, millis: 900 }, 40, 1000) == :out_of_reach
}

test "breaking even isn't enough, but a smaller trout can profit by the same midge" {
  midge = Chance { ..olive, worth: 60 }
  expect choose([midge], 40, 1000) is none
  expect choose([midge], 30, 1000) is not none
}

test "a trout doesn't start a dart that it can't pay for" {
  expect choose([olive], 40, 59) is none
  expect choose([olive], 40, 60) is not none
}

test "of several morsels it takes the best, and of none it takes none" {
  mayfly = Chance { ..olive, prey: :insect(8), worth: 340, distance: 70, millis: 700 }
  expect choose([olive, mayfly, olive], 40, 1000)?.chance.prey == :insect(8)
  expect choose([], 40, 1000) is none
}

test "the smallest and the largest trout have their own speed, reach and costs" {
  expect (top_speed(30), reach(30), top_speed(60), reach(60)) == (110, 70, 170, 100)
  expect cost_of(Chance { ..olive, distance: 0 }, 60) == 10
  expect cost_of(Chance { ..olive, distance: 40, current: 0 }, 30) == 22
  expect cost_of(Chance { ..olive, distance: 40, current: 110 }, 30) == 55
  expect cost_of(Chance { ..olive, distance: 100, current: 110 }, 60) == 235
}

test "a quick morsel beats a slightly richer one that's slow, and the first of equals wins" {
  slow = Chance { ..olive, prey: :insect(8), worth: 130, millis: 900 }
  expect choose([slow, olive], 40, 1000)?.chance.prey == :insect(7)
  expect choose([Chance { ..olive, prey: :insect(9) }, olive], 40, 1000)?.chance.prey == :insect(9)
}
