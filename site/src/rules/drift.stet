// The drift is every insect that the current is carrying. Other modules can move an insect, but
// only this one can add or remove it, so the rules here hold whatever they do.
import shading { Vec2 }

pub type Worth = Int where 1 <= it <= 1000

// `worth` is the energy that a trout gets by eating one. Bluebottles never hatch here, and
// are what the Flies tool scatters.
pub table Species | worth: Worth {
  midge           | 60
  olive           | 120
  sedge           | 200
  bluebottle      | 260
  mayfly          | 340
}

pub data Insect { species: Species, at: Vec2 }

// Each insect has its own serial number. `gone` lists those that were eaten or washed away, and
// exists only in proofs. The three totals are amounts of energy.
pub type Drift {
  pub readonly insects: Map<Int, Insect> = Map(),
  pub readonly arrived: Int = 0,
  pub readonly eaten: Int = 0,
  pub readonly washed_away: Int = 0,
  pub readonly next_serial: Int = 0,
  pub readonly gone: ProofOnly<List<Int>> = proof_only([]),
}
  // An insect that has been eaten is never in the water again.
  claim every serial in @gone { not @insects.has(serial) }
  claim every serial in @gone { serial < @next_serial }
  claim every serial, _ in @insects { serial < @next_serial }
  // All the energy that has arrived is still adrift, or was eaten, or was washed away.
  claim @arrived == @insects.values().sum(worth_of) + @eaten + @washed_away
  // No method can get around that by forgetting what has gone.
  claim every method { follows(old self, self) }

// Each insect was there before, or else has a number that had never been used.
pub spec fn brings_none_back(earlier: Drift, later: Drift) -> Bool {
  earlier.next_serial <= later.next_serial and every serial, _ in later.insects {
    earlier.insects.has(serial) or serial >= earlier.next_serial
  }
}

// Whatever had gone is still gone, and whatever has left since has joined it. An insect that stays
// is still of the same species.
pub spec fn follows(earlier: Drift, later: Drift) -> Bool {
  brings_none_back(earlier, later)
    and (every serial in earlier.gone { later.gone.has(serial) })
    and (every serial, insect in earlier.insects {
      later.insects.get(serial)?.species == insect.species or later.gone.has(serial)
    })
}

// No insect but this one has come, gone or moved.
pub spec fn differs_only_in(serial: Int, earlier: Drift, later: Drift) -> Bool {
  every other: Int {
    other == serial or identical(later.insects.get(other), earlier.insects.get(other))
  }
}

pub fn worth_of(insect: Insect) -> Int { insect.species.worth }

pub fn Drift.new() -> Drift { Drift {} }

pub fn Drift.adrift(self) -> Int { @insects.values().sum(worth_of) }

pub fn Drift.add(edit self, insect: Insect) {
  claim @insects.size == old @insects.size + 1
  claim @arrived == old @arrived + insect.species.worth
  claim @eaten == old @eaten and @gone == old @gone
  claim identical(@insects.get(old @next_serial), some(insect))
  claim differs_only_in(old @next_serial, old self, self)

  @insects[@next_serial] = insect
  @next_serial += 1
  @arrived += insect.species.worth
}

pub fn Drift.move(edit self, serial: Int, to: Vec2) {
  claim identical(self, Drift { ..old self, insects: @insects })
  claim if @insects.get(serial) is some(moved) { identical(moved.at, to) }
  claim differs_only_in(serial, old self, self)

  insect = @insects.get(serial) else return
  @insects[serial] = Insect { species: insect.species, at: to }
}

// Returns the insect's energy, or none if it has already gone.
pub fn Drift.eat(edit self, serial: Int) -> Worth? {
  claim result == (old @insects).get(serial)?.species.worth
  claim @eaten == old @eaten + (result else 0)
  claim @gone == if result is none { old @gone } else { old @gone + [serial] }
  claim identical(self, Drift { ..old self, insects: @insects, eaten: @eaten, gone: @gone })
  claim differs_only_in(serial, old self, self)

  insect = try @insects.swap_remove(serial)
  @gone = proof_only(@gone + [serial])
  @eaten += insect.species.worth
  insect.species.worth
}

pub fn Drift.wash_away(edit self, serial: Int) {
  claim not @insects.has(serial)
  claim @eaten == old @eaten and @arrived == old @arrived
  claim every earlier in old @gone { @gone.has(earlier) }
  claim differs_only_in(serial, old self, self)

  insect = @insects.swap_remove(serial) else return
  @gone = proof_only(@gone + [serial])
  @washed_away += insect.species.worth
}
