// How a released trout gets back the lie that it was caught from. It swims there, sizes the lie up
// and contests it just as a visitor does in rivalry.stet. These are all the ways that it differs:
// - It doesn't choose the lie, and has none of its own to compare it with.
// - It never gives up on the way, and `life` doesn't send it off to spawn meanwhile.
// - If it wins, the news says that it's back, and it samples no other lie for a while.
import ../rules/ledger { Ledger }
import ./habitat { Habitat }
import ./rivalry
import ./traces { Traces }
import ./trout { Trout, Visit }

const homebound_seconds: F32 = 30

// If its lie has gone, or it has nothing left to swim on, it's like any other trout with no lie.
pub fn set_out(edit trout: Trout, habitat: Habitat, ledger: Ledger) {
  caught_from = trout.darted_from else panic("a trout is only hooked on a dart from a lie")
  trout.activity = if ledger.reserve(trout.id) > 0
      and habitat.find_again(caught_from) is some(lie) {
    :going_back(Visit { lie: lie.id })
  } else {
    :resting
  }
}

// Ends the return, if the trout has arrived.
pub fn conclude(
  edit trout: Trout,
  visit: Visit,
  edit habitat: Habitat,
  lengths: Map<Int, Int>,
  edit traces: Traces,
) {
  // It has no more right to the lie than a visitor has.
  claim rivalry.ousts_only_a_shorter_holder(trout, visit, lengths, old habitat, habitat)
  claim rivalry.wins_only_from_beside(trout, visit, old habitat, habitat)

  // One that gets its lie back has no trip due for 30 seconds.
  claim if not identical(habitat.tenancy, old habitat.tenancy) {
    identical(trout.next_trip, trout.age + 30)
  }

  lie = rivalry.size_up(edit trout, visit, habitat) else return
  if rivalry.contest(edit trout, lie, edit habitat, lengths, edit traces) is :settled | :ousted(_) {
    trout.next_trip = trout.age + homebound_seconds
    traces.tell(:returned(trout.id, habitat.setting_of(lie.at)))
  }
}
