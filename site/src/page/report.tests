import ../rules/drift { Insect, Species }

test "each figure in the accounts stands beside its own label" {
  var ledger = Ledger()
  for species in [Species.midge, :olive, :mayfly] {
    ledger.add_insect(Insect { species, at: Vec2.zero() })
  }

  ledger.admit(0, 1000)
  ledger.admit(1, 500)
  ledger.wash_away(1)
  expect ledger.feed(0, 2)
  ledger.spend(0, 7, :swimming)
  ledger.spend(0, 30, :darting)
  ledger.spend(0, 900, :growing)
  ledger.dismiss(1)
  ledger.admit(2, 250)
  ledger.spend(2, 80, :fighting)
  ledger.keep(2)
  expect (income_of(ledger) + outgoings_of(ledger)).map(entry => "{entry.label}: {entry.units}")
    == [
      "As insects: 520", "With new trout: 1750", "Still adrift: 60", "Washed away: 120",
      "In the trout: 403", "Spent swimming: 7", "Spent darting: 30", "Spent growing: 900",
      "Fighting the line: 80", "Left with trout: 500", "Kept by the angler: 170",
    ]
}
