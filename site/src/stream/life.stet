// How trout come, grow and go.
import random { Rng }
import ../rules/darts { Length, longest, shortest }
import ../rules/ledger { Ledger, leaves_others_alone }
import ./habitat { Habitat }
import ./traces { Traces }
import ./trout { Farewell, Trout }

pub const most_trout = 12

// No two trout that are in the stream together have ids with the same remainder after division by
// this. So that remainder can choose a color.
pub const badge_count = 13

// The energy for one centimeter of growth.
const growth_cost = 900

// A trout that has stayed this many seconds goes upstream to spawn, and so does a full-grown one.
const season_seconds: F32 = 720

// A trout turns any more energy than this into growth.
pub fn full_reserve(length: Length) -> Size { length * 55 }

pub fn arriving_reserve(length: Length) -> Size { length * 40 }

pub fn free_id(from: Int, school: [Trout]) -> Int {
  require school.size < badge_count

  var id = from
  while school.any(trout => trout.id % badge_count == id % badge_count) { id += 1 }
  id
}

// Now and then, this is the length of a trout that turns up. An empty stream fills quickly. Most
// newcomers are young, but a few are large enough to upset everyone.
pub fn newcomer(population: Int, edit rng: Rng, seconds: F32) -> Length? {
  mean_wait = if population < 7 { 6.0 } else { 32.0 }
  if population >= most_trout or not rng.chance(F64(seconds) / mean_wait) { return none }
  Length.of(if rng.chance(0.35) { 44 + rng.below(13) } else { shortest + rng.below(9) })
}

pub fn mature(edit trout: Trout, edit habitat: Habitat, edit ledger: Ledger, edit traces: Traces) {
  // Growth is paid for in full, by the trout that grows and under its own heading.
  claim ledger.growing - old ledger.growing == (trout.length - old trout.length) * growth_cost
  claim old ledger.reserve(trout.id) - ledger.reserve(trout.id)
    == ledger.growing - old ledger.growing
  claim leaves_others_alone(trout.id, old ledger, ledger)

  // One on the line or in the net neither grows nor leaves.
  claim if old trout.activity is :hooked(_) {
    identical(trout, old trout) and identical(ledger, old ledger)
  }

  // Nor does one that's going back, while it has any energy.
  claim if (old trout).going_back_to() is not none and (old ledger).reserve(trout.id) > 0 {
    identical(trout, old trout) and identical(ledger, old ledger)
  }

  // It forgets no pattern, nor where it darted from.
  claim trout.hooked_by == old trout.hooked_by
    and identical(trout.darted_from, old trout.darted_from)

  // A trout with nothing leaves and gives up its lie, unless it's on a dart that it has paid for,
  // or the angler has it.
  claim if old trout.activity is not :chasing(_) | :leaving(_) | :hooked(_)
      and ledger.reserve(trout.id) == 0 {
    trout.activity is :leaving(:hungry) and not habitat.tenancy.homes.has(trout.id)
  }

  if trout.activity is :chasing(_) | :leaving(_) | :hooked(_) { return }
  is_full = ledger.reserve(trout.id) > full_reserve(trout.length)
  if trout.activity is :resting and is_full and trout.length < longest {
    ledger.spend(trout.id, growth_cost, :growing)
    trout.length += 1
  }

  farewell = reason_to_leave(trout, ledger) else return
  send_off(edit trout, farewell, edit habitat, edit traces)
}

fn reason_to_leave(trout: Trout, ledger: Ledger) -> Farewell? {
  if ledger.reserve(trout.id) == 0 { return :hungry }
  if trout.going_back_to() is not none { return none }
  is_ripe = trout.length == longest and ledger.reserve(trout.id) > 2 * full_reserve(longest)

  // The season is staggered, so that those who came together don't all go together.
  if is_ripe or trout.age > season_seconds + F32(trout.id % badge_count) * 40 {
    :spawning
  } else {
    none
  }
}

pub fn send_off(edit trout: Trout, farewell: Farewell, edit habitat: Habitat, edit traces: Traces) {
  trout.activity = :leaving(farewell)
  habitat.tenancy.vacate(trout.id)
  traces.tell(:left(trout.id, farewell))
}
