fn two_trout_and_a_sedge() -> Ledger {
  var ledger = Ledger()
  ledger.admit(1, 500)
  ledger.admit(2, 300)
  ledger.add_insect(Insect { species: :sedge, at: Vec2.zero() })
  ledger
}

test "the trout upstream gets the insect, and the one downstream gets nothing" {
  var ledger = two_trout_and_a_sedge()
  expect ledger.feed(1, 0)
  expect not ledger.feed(2, 0)
  expect (ledger.reserve(1), ledger.reserve(2)) == (700, 300)
}

test "each expense is booked under its own heading, and stops at what the trout has" {
  var ledger = two_trout_and_a_sedge()
  ledger.spend(1, 40, :swimming)
  ledger.spend(1, 70, :darting)
  ledger.spend(2, 999, :growing)
  expect (ledger.swimming, ledger.darting, ledger.growing) == (40, 70, 300)
  expect ledger.in_trout() == 390
}

test "a trout that leaves takes its reserve with it" {
  var ledger = two_trout_and_a_sedge()
  ledger.dismiss(2)
  expect (ledger.brought, ledger.carried_off, ledger.in_trout()) == (800, 300, 500)
}

test "the trout on either side of one that comes or goes keep what they have" {
  var ledger = two_trout_and_a_sedge()
  ledger.admit(4, 70)
  ledger.admit(3, 20)
  ledger.dismiss(2)
  expect [1, 2, 3, 4].map(trout => ledger.reserve(trout)) == [500, 0, 20, 70]
  expect (ledger.brought, ledger.carried_off) == (890, 300)
}
