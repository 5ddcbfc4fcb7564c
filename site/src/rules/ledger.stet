// The stream's energy, in whole units. It comes in with insects and with new trout, and the ledger
// knows where every unit of it is now.
import shading { Vec2 }
import ./drift { Drift, Insect }

pub type Expense = swimming | darting | growing

// `reserves` has each trout's energy, by its id. `brought` came in the bodies of new trout, and
// `carried_off` went in the bodies of those that left.
pub type Ledger {
  pub readonly drift: Drift = Drift(),
  pub readonly reserves: Map<Int, Int> = Map(),
  pub readonly brought: Int = 0,
  pub readonly carried_off: Int = 0,
  pub readonly swimming: Int = 0,
  pub readonly darting: Int = 0,
  pub readonly growing: Int = 0,
}
  // No energy is ever created or lost.
  claim @drift.arrived + @brought
    == @drift.insects.values().sum(drift.worth_of)
      + @drift.washed_away
      + @reserves.values().sum()
      + @swimming
      + @darting
      + @growing
      + @carried_off
  // No trout is ever in debt.
  claim every _, reserve in @reserves { reserve >= 0 }

pub fn Ledger.new() -> Ledger { Ledger {} }

pub fn Ledger.reserve(self, trout: Int) -> Int { @reserves.get(trout) else 0 }

pub fn Ledger.in_trout(self) -> Int { @reserves.values().sum() }

pub fn Ledger.add_insect(edit self, insect: Insect) { @drift.add(insect) }

pub fn Ledger.move_insect(edit self, serial: Int, to: Vec2) { @drift.move(serial, to) }

pub fn Ledger.wash_away(edit self, serial: Int) { @drift.wash_away(serial) }

pub fn Ledger.admit(edit self, trout: Int, reserve: Size) {
  claim @reserve(trout) == old @reserve(trout) + reserve

  @reserves.get_or_insert(trout, 0) += reserve
  @brought += reserve
}

pub fn Ledger.dismiss(edit self, trout: Int) {
  claim not @reserves.has(trout)

  @carried_off += @reserves.swap_remove(trout) else 0
}

// Returns false if the insect has already gone.
pub fn Ledger.feed(edit self, trout: Int, serial: Int) -> Bool {
  spec worth = (old @drift).insects.get(serial)?.species.worth else 0
  claim result == (old @drift).insects.has(serial)
  claim if result { @drift.gone.has(serial) }
  claim @reserve(trout) == old @reserve(trout) + worth
  claim every other: Int {
    other == trout or @reserve(other) == (old self).reserve(other)
  }

  meal = @drift.eat(serial) else return false
  @reserves.get_or_insert(trout, 0) += meal
  true
}

// A trout that can't afford the whole amount pays all that it has.
pub fn Ledger.spend(edit self, trout: Int, amount: Size, expense: Expense) {
  claim @reserve(trout) == max(old @reserve(trout) - amount, 0)
  claim every other: Int {
    other == trout or @reserve(other) == (old self).reserve(other)
  }

  reserve = @reserves.get(trout) else return
  paid = min(amount, reserve)
  @reserves[trout] = reserve - paid
  match expense {
    :swimming => @swimming += paid
    :darting => @darting += paid
    :growing => @growing += paid
  }
}
