// When a trout chases a morsel. A trout can't leave its place for food without a Dart, and only
// `choose` can make one.
import ./drift { Worth }

pub const shortest = 30
pub const longest = 60

// A trout's length, in centimeters.
pub type Length = Int where shortest <= it <= longest

pub type Measure = Int where 0 <= it <= 10_000

// A real insect, or the angler's fly.
pub type Prey = insect(serial: Int) | fly(cast: Int)

// A meeting that a trout foresees. In `millis` milliseconds, the prey should be `distance`
// centimeters away, in a current of `current` centimeters a second. `worth` is what it seems to be
// worth.
pub data Chance { prey: Prey, worth: Worth, distance: Measure, millis: Measure, current: Measure }

pub type Dart { pub readonly chance: Chance, pub readonly length: Length, pub readonly cost: Int }
  // The trout can be there by the time that the insect is, without leaving its reach.
  claim @chance.distance * 1000 <= top_speed(@length) * @chance.millis
  claim @chance.distance <= reach(@length)
  // No dart is free, and none costs as much as its morsel is worth.
  claim 0 < @cost < @chance.worth
  claim @cost == cost_of(@chance, @length)

// In centimeters a second.
pub fn top_speed(length: Length) -> Int {
  claim 110 <= result <= 170

  50 + 2 * length
}

// How far from its place a trout will go for food, in centimeters.
pub fn reach(length: Length) -> Int {
  claim 70 <= result <= 100

  40 + length
}

// The energy for the way out and back. It's more for a larger trout, and in faster water.
pub fn cost_of(chance: Chance, length: Length) -> Int {
  10 + length * chance.distance * (40 + chance.current) / 4000
}

pub proof fn a_harder_dart_never_costs_less(
  easy: Chance,
  hard: Chance,
  small: Length,
  large: Length,
) {
  require easy.distance <= hard.distance and easy.current <= hard.current and small <= large

  claim cost_of(easy, small) <= cost_of(hard, large)
}

pub type Verdict = out_of_reach | not_worth_it | worth_chasing

// `reserve` is the energy that the trout has to pay with.
pub fn judge(chance: Chance, length: Length, reserve: Int) -> Verdict {
  spec can_reach =
    chance.distance <= reach(length) and 1000 * chance.distance <= chance.millis * top_speed(length)
  spec gain = chance.worth - cost_of(chance, length)
  claim (result == :out_of_reach) == not can_reach
  claim (result == :worth_chasing)
    == (can_reach and gain > 0 and cost_of(chance, length) <= reserve)

  is_in_time = chance.distance * 1000 <= top_speed(length) * chance.millis
  if not is_in_time or chance.distance > reach(length) { return :out_of_reach }
  cost = cost_of(chance, length)
  if cost < chance.worth and cost <= reserve { :worth_chasing } else { :not_worth_it }
}

// The gain for each second that a dart takes, allowing half a second to get back.
fn rate_of(chance: Chance, length: Length) -> Int {
  (chance.worth - cost_of(chance, length)) * 1000 / (chance.millis + 500)
}

// Picks the chance that pays best for its time, of those that are worth chasing.
pub fn choose(chances: [Chance], length: Length, reserve: Int) -> Dart? {
  claim (result is none) == chances.all(chance => judge(chance, length, reserve) != :worth_chasing)
  claim if result is some(dart) {
    chances.has(dart.chance) and dart.length == length and dart.cost <= reserve
  }

  claim if result is some(dart) {
    every other in chances {
      judge(other, length, reserve) != :worth_chasing
        or rate_of(other, length) <= rate_of(dart.chance, length)
    }
  }

  // However the rate is worked out, it never passes over a morsel that's richer and comes no later.
  // The 10 allows for the rate's rounding.
  claim if result is some(dart) {
    every other in chances {
      judge(other, length, reserve) != :worth_chasing
        or other.millis > dart.chance.millis
        or other.worth - cost_of(other, length) <= dart.chance.worth - dart.cost + 10
    }
  }

  worthwhile = chances.filter(chance => judge(chance, length, reserve) == :worth_chasing)
  best = try worthwhile.max_by(chance => rate_of(chance, length))
  Dart { chance: best, length, cost: cost_of(best, length) }
}
