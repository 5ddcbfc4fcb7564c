// Who holds each resting place. Anglers call such a place a lie.

// The least distance between two lies, in centimeters.
pub const spacing = 84

pub type Coordinate = Int where -10_000 <= it <= 10_000
pub data Spot { x: Coordinate, y: Coordinate }

pub fn are_apart(a: Spot, b: Spot) -> Bool {
  spec across = a.x - b.x
  spec down = a.y - b.y
  claim result == (across * across + down * down >= 84 * 84)

  (a.x - b.x) * (a.x - b.x) + (a.y - b.y) * (a.y - b.y) >= spacing * spacing
}

// `lies` has each lie's spot by its id, and `homes` has the id of each trout's lie.
pub type Tenancy {
  pub readonly lies: Map<Int, Spot> = Map(),
  pub readonly homes: Map<Int, Int> = Map(),
}
  // No lie has two holders.
  claim every trout, lie in @homes {
    every other, its_lie in @homes { trout == other or lie != its_lie }
  }
  // Nor can two trout share a place by holding lies that overlap.
  claim every lie, spot in @lies {
    every other, its_spot in @lies { lie == other or are_apart(spot, its_spot) }
  }
  claim every _, lie in @homes { @lies.has(lie) }

pub fn Tenancy.new() -> Tenancy { Tenancy {} }

pub fn Tenancy.holder(self, lie: Int) -> Int? {
  claim if result is some(trout) { @homes.get(trout) == lie }
  claim if result is none {
    every _, held in @homes { held != lie }
  }

  for trout, held in @homes {
    if held == lie { return trout }
  }

  none
}

pub type Outcome = no_such_lie | settled | ousted(loser: Int) | yielded(holder: Int)

// A trout tries to take a lie, and gives up its old one if it succeeds. The holder wins a tie.
pub fn Tenancy.contest(edit self, trout: Int, lie: Int, length_of: pure fn(Int) -> Int) -> Outcome {
  spec is_defended = any other, held in old @homes {
    held == lie and other != trout and length_of(other) >= length_of(trout)
  }

  claim if @lies.has(lie) and not is_defended {
    @homes.get(trout) == lie
  } else {
    identical(self, old self)
  }

  // Nobody is ever turned out, except from this lie and by a larger trout.
  claim every other, held in old @homes {
    other == trout
      or @homes.get(other) == held
      or (held == lie and length_of(other) < length_of(trout) and result == :ousted(other))
  }

  // Nobody else gains a lie, and the outcome says what happened.
  claim every other, held in @homes { other == trout or (old @homes).get(other) == held }
  claim match result {
    :no_such_lie => not @lies.has(lie)
    :settled => @homes.get(trout) == lie and every other, _ in old @homes { @homes.has(other) }
    :ousted(loser) => (old @homes).get(loser) == lie and not @homes.has(loser)
    :yielded(holder) => is_defended and @homes.get(holder) == lie
  }

  claim identical(@lies, old @lies)

  if not @lies.has(lie) { return :no_such_lie }
  holder = @holder(lie) else {
    @homes[trout] = lie
    return :settled
  }

  if holder == trout { return :settled }
  if length_of(holder) >= length_of(trout) { return :yielded(holder) }
  @homes.swap_remove(holder)
  @homes[trout] = lie
  :ousted(holder)
}

pub fn Tenancy.vacate(edit self, trout: Int) {
  claim not @homes.has(trout)
  claim every other: Int {
    other == trout or @homes.get(other) == (old @homes).get(other)
  }

  claim identical(@lies, old @lies)

  @homes.swap_remove(trout)
}

// No two of these lies have the same id, or crowd each other.
pub spec fn are_distinct(lies: [(Int, Spot)]) -> Bool {
  every later in 0..lies.size {
    every earlier in 0..later {
      lies[earlier].0 != lies[later].0 and are_apart(lies[later].1, lies[earlier].1)
    }
  }
}

// Replaces the lies, after the current has changed. A lie that crowds an earlier one is left out.
pub fn Tenancy.replace_lies(edit self, proposed: [(Int, Spot)]) {
  // A trout keeps its lie for as long as that exists, and gains none this way.
  claim every trout, lie in old @homes { @homes.has(trout) == @lies.has(lie) }
  claim every trout, lie in @homes { (old @homes).get(trout) == lie }

  // No lie is made up, and if those proposed are distinct, none is left out.
  claim every lie, spot in @lies { proposed.has((lie, spot)) }
  claim if are_distinct(proposed) {
    every (lie, spot) in proposed { @lies.get(lie) == spot }
  }

  var lies = Map<Int, Spot>()
  for (lie, spot) in proposed {
    if lies.all((_, other) => are_apart(spot, other)) { lies[lie] = spot }
  }

  @homes.retain((_, lie) => lies.has(lie))
  @lies = lies
}
