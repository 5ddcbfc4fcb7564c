// The stream's energy, in whole units. It comes in with insects and with new trout, and the ledger
// knows where every unit of it is now.
import shading { Vec2 }
import ./drift { Drift, Insect }

pub type Expense = swimming | darting | growing | fighting

// `reserves` has each trout's energy, by its id. `brought` came in the bodies of new trout, and
// `carried_off` went in the bodies of those that left. `kept` went in those that the angler kept.
pub type Ledger {
  pub readonly drift: Drift = Drift(),
  pub readonly reserves: Map<Int, Int> = Map(),
  pub readonly brought: Int = 0,
  pub readonly carried_off: Int = 0,
  pub readonly swimming: Int = 0,
  pub readonly darting: Int = 0,
  pub readonly growing: Int = 0,
  pub readonly fighting: Int = 0,
  pub readonly kept: Int = 0,
}
  // No energy is ever created or lost.
  claim @drift.arrived + @brought
    == @drift.insects.values().sum(drift.worth_of)
      + @drift.washed_away
      + @reserves.values().sum()
      + @swimming
      + @darting
      + @growing
      + @fighting
      + @carried_off
      + @kept
  // No trout is ever in debt.
  claim every _, reserve in @reserves { reserve >= 0 }
  // No method brings back an insect that has gone, as one could by starting a new drift.
  claim every method { drift.follows(old @drift, @drift) }

// No trout but this one has come, gone, gained or paid.
pub spec fn leaves_others_alone(trout: Int, earlier: Ledger, later: Ledger) -> Bool {
  every other: Int {
    other == trout or later.reserves.get(other) == earlier.reserves.get(other)
  }
}

pub fn Ledger.new() -> Ledger { Ledger {} }

pub fn Ledger.reserve(self, trout: Int) -> Int {
  claim if @reserves.has(trout) { result == @reserves[trout] } else { result == 0 }

  @reserves.get(trout) else 0
}

pub fn Ledger.in_trout(self) -> Int { @reserves.values().sum() }

pub fn Ledger.add_insect(edit self, insect: Insect) {
  claim identical(self, Ledger { ..old self, drift: @drift })
  claim identical(@drift.insects.get(old @drift.next_serial), some(insect))
  claim drift.differs_only_in(old @drift.next_serial, old @drift, @drift)

  @drift.add(insect)
}

pub fn Ledger.move_insect(edit self, serial: Int, to: Vec2) {
  claim identical(self, Ledger { ..old self, drift: @drift })
  claim @drift.arrived == old @drift.arrived and @drift.gone == old @drift.gone
  claim drift.differs_only_in(serial, old @drift, @drift)

  @drift.move(serial, to)
}

pub fn Ledger.wash_away(edit self, serial: Int) {
  claim identical(self, Ledger { ..old self, drift: @drift })
  claim @drift.arrived == old @drift.arrived and not @drift.insects.has(serial)
  claim drift.differs_only_in(serial, old @drift, @drift)

  @drift.wash_away(serial)
}

pub fn Ledger.admit(edit self, trout: Int, reserve: Size) {
  claim @reserves.has(trout) and @reserve(trout) == old @reserve(trout) + reserve
  claim @brought == old @brought + reserve
  claim identical(self, Ledger { ..old self, reserves: @reserves, brought: @brought })
  claim leaves_others_alone(trout, old self, self)

  @reserves.get_or_insert(trout, 0) += reserve
  @brought += reserve
}

pub fn Ledger.dismiss(edit self, trout: Int) {
  claim not @reserves.has(trout)
  claim @carried_off == old @carried_off + old @reserve(trout)
  claim identical(self, Ledger { ..old self, reserves: @reserves, carried_off: @carried_off })
  claim leaves_others_alone(trout, old self, self)

  @carried_off += @reserves.swap_remove(trout) else 0
}

pub fn Ledger.keep(edit self, trout: Int) {
  claim not @reserves.has(trout)
  claim @kept == old @kept + old @reserve(trout)
  claim identical(self, Ledger { ..old self, reserves: @reserves, kept: @kept })
  claim leaves_others_alone(trout, old self, self)

  @kept += @reserves.swap_remove(trout) else 0
}

// Returns false if the insect has already gone.
pub fn Ledger.feed(edit self, trout: Int, serial: Int) -> Bool {
  spec worth = (old @drift).insects.get(serial)?.species.worth else 0
  claim result == (old @drift).insects.has(serial)
  claim if result { @drift.gone.has(serial) }
  claim @reserve(trout) == old @reserve(trout) + worth
  claim identical(self, Ledger { ..old self, reserves: @reserves, drift: @drift })
  claim leaves_others_alone(trout, old self, self)
  claim @drift.arrived == old @drift.arrived and @drift.eaten == old @drift.eaten + worth
  claim drift.differs_only_in(serial, old @drift, @drift)

  meal = @drift.eat(serial) else return false
  @reserves.get_or_insert(trout, 0) += meal
  true
}

// A trout that can't afford the whole amount pays all that it has.
pub fn Ledger.spend(edit self, trout: Int, amount: Size, expense: Expense) {
  spec due = min(amount, old @reserve(trout))
  claim @reserve(trout) == max(old @reserve(trout) - amount, 0)
  claim @reserves.has(trout) == (old @reserves).has(trout)
  claim leaves_others_alone(trout, old self, self)

  // It's booked under its own heading, and no other figure changes.
  claim @swimming - old @swimming == if expense == :swimming { due } else { 0 }
  claim @darting - old @darting == if expense == :darting { due } else { 0 }
  claim @growing - old @growing == if expense == :growing { due } else { 0 }
  claim @fighting - old @fighting == if expense == :fighting { due } else { 0 }
  claim identical(@drift, old @drift) and @brought == old @brought
  claim @carried_off == old @carried_off and @kept == old @kept

  reserve = @reserves.get(trout) else return
  paid = min(amount, reserve)
  @reserves[trout] = reserve - paid
  match expense {
    :swimming => @swimming += paid
    :darting => @darting += paid
    :growing => @growing += paid
    :fighting => @fighting += paid
  }
}
