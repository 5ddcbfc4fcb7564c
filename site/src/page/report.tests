import shading { vec2 }
import ../rules/drift { Insect, Species }
import ../rules/patterns { Pattern }
import ../stream/stream { bank_lie, boot_lie, get_a_take, land, landed_from, stocked, taken_from }

test "each figure in the accounts stands beside its own label" {
  var ledger = Ledger()
  for species in [Species.midge, :olive, :mayfly] {
    ledger.add_insect(Insect { species, at: Vec2.zero() })
  }

  ledger.admit(0, 1000)
  ledger.admit(1, 500)
  ledger.wash_away(1)
  expect ledger.feed(0, 2)
  ledger.spend(0, 7, :swimming)
  ledger.spend(0, 30, :darting)
  ledger.spend(0, 900, :growing)
  ledger.dismiss(1)
  ledger.admit(2, 250)
  ledger.spend(2, 80, :fighting)
  ledger.keep(2)
  expect (income_of(ledger) + outgoings_of(ledger)).map(entry => "{entry.label}: {entry.units}")
    == [
      "As insects: 520", "With new trout: 1750", "Still adrift: 60", "Washed away: 120",
      "In the trout: 403", "Spent swimming: 7", "Spent darting: 30", "Spent growing: 900",
      "Fighting the line: 80", "Left with trout: 500", "Kept by the angler: 170",
    ]
}

test "a trout's card gives the first reason that it has to refuse the fly" {
  var stream = stocked([45])
  expect Profile(stream.trout[0], stream).refusal is none
  get_a_take(edit stream, :olive)
  stream.strike()
  land(edit stream)
  stream.release()

  // By the afternoon, olives aren't hatching either.
  stream.run_for(105)
  (pattern, is_close, reason) = each<(Pattern, Bool, Text?)>(
    (:olive, true, "Refuses the fly: that cast landed too close."),
    (:olive, false, "Refuses the fly: that pattern has hooked it before."),
    (:sedge, false, "Refuses the fly: it isn't what's hatching."),
    (:mayfly, false, none),
  )
  stream.cast(pattern, if is_close { stream.trout[0].at() } else { vec2(20, 0) })
  expect Profile(stream.trout[0], stream).refusal == reason
}

fn card_of(stream: Stream) -> Profile { Profile(stream.trout[0], stream) }

test "a released trout's card says where it's going, all the way there" {
  (lie, place) = each((boot_lie, "behind the boot"), (bank_lie, "by the bank"))
  var stream = landed_from(lie)
  stream.release()
  while card_of(stream).address == "nowhere" {
    expect card_of(stream).doing == "Going back to its lie {place}."
    stream.step()
  }

  expect card_of(stream).address == place
  expect card_of(stream).doing == "Holding a lie {place}, and watching the current."
}

test "the card of a trout that got away says that it's looking for a lie" {
  var stream = taken_from(bank_lie)
  stream.strike()
  stream.hold_line(each(true, false))
  while stream.rod.captive() is not none { stream.step() }
  while card_of(stream).address == "nowhere" {
    expect card_of(stream).doing == "Looking for somewhere to rest."
    stream.step()
  }
}

test "a card doesn't say that a trout is going back to a lie that has gone during a pause" {
  var stream = landed_from(bank_lie)
  stream.release()
  stream.habitat.set_level(1.5)
  stream.habitat.survey()
  expect card_of(stream).doing == "Looking for somewhere to rest."
}

test "each landing is put into words, in its own order" {
  landings = [
    Landing { trout: 2, length: 33, pattern: :sedge, setting: :by_bank },
    Landing { trout: 0, length: 40, pattern: :olive, setting: :behind_boot, fate: :kept },
    Landing { trout: 0, length: 39, pattern: :midge, setting: :midstream, fate: :released },
  ]
  expect catches_of(landings)
      .map(one => "{one.name}, {one.length}, {one.pattern}, {one.address}, {one.fate}")
    == [
      "Marl, 33, sedge, by the bank, in the net",
      "Bramble, 40, olive, behind the boot, kept",
      "Bramble, 39, midge, in midstream, released",
    ]
}
