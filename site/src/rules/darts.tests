// A trout of 40 cm swims at 130 cm/s and reaches 80 cm. This dart costs it 10 + 50 * 100 / 100.
const olive = Chance { serial: 7, worth: 120, distance: 50, millis: 500, current: 60 }

test "a trout chases a morsel that it can reach and profit by" {
  dart = choose([olive], 40, 1000) else panic("no dart")
  expect (dart.chance.serial, dart.cost) == (7, 60)
}

test "it lets go what it would be late for, or what's too far away" {
  expect judge(Chance { ..olive, millis: 384 }, 40, 1000) == :out_of_reach
  expect judge(Chance { ..olive, millis: 385 }, 40, 1000) == :worth_chasing
  expect judge(Chance { ..olive, distance: 81, millis: 900 }, 40, 1000) == :out_of_reach
}

test "breaking even isn't enough, but a smaller trout can profit by the same midge" {
  midge = Chance { ..olive, worth: 60 }
  expect choose([midge], 40, 1000) is none
  expect choose([midge], 30, 1000) is not none
}

test "a trout doesn't start a dart that it can't pay for" {
  expect choose([olive], 40, 59) is none
  expect choose([olive], 40, 60) is not none
}

test "of several morsels it takes the best, and of none it takes none" {
  mayfly = Chance { ..olive, serial: 8, worth: 340, distance: 70, millis: 700 }
  expect choose([olive, mayfly, olive], 40, 1000)?.chance.serial == 8
  expect choose([], 40, 1000) is none
}
