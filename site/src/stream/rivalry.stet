// How trout look for better lies, and what happens when two of them want the same one. A trout
// only learns how much food a lie really gets by going there.
import random { Rng }
import ../rules/tenancy { Outcome }
import ./going_back
import ./habitat { Habitat }
import ./lies { Lie }
import ./life
import ./traces { Traces, Track }
import ./trout { Memory, Trout, Visit }

// A holder that's this many centimeters longer is plainly too large, even from far away.
const plainly_larger = 4

// A visitor has to be this near a lie to judge it or contest it, in centimeters.
const sizing_up: F32 = 30

// In energy a second. A trout will go and look at a lie that seems a little worse than its own, but
// it only moves to one that's clearly better.
const curiosity: F32 = 3
const loyalty: F32 = 4

const memory_seconds: F32 = 110

// A visitor that's still on the way after this long thinks again.
const patience_seconds: F32 = 20

pub fn negotiate(edit school: [Trout], edit habitat: Habitat, edit traces: Traces, edit rng: Rng) {
  // Every contest goes by the trout's true lengths.
  claim before conclude(_, _, _, lengths, _) { are_true(lengths, old school) }
  claim before going_back.conclude(_, _, _, lengths, _) { are_true(lengths, old school) }

  // A return is never ended as if it were a visit.
  claim before conclude(visitor, _, _, _, _) { visitor.going_back_to() is none }

  // A trout that's hooked stays so, and only one that's visiting or going back can gain a lie.
  claim school.size == old school.size and every k in 0..school.size {
    school[k].id == old school[k].id
      and (school[k].activity is :hooked(_)) == (old school[k].activity is :hooked(_))
  }

  claim every id, _ in habitat.tenancy.homes {
    (old habitat).tenancy.homes.has(id) or any trout in old school {
      trout.id == id and trout.activity is :visiting(_) | :going_back(_)
    }
  }

  // One that's going back keeps on until it's beside that lie. None forgets a pattern, or where it
  // darted from.
  claim every k in 0..school.size {
    school[k].hooked_by == old school[k].hooked_by
      and identical(school[k].darted_from, old school[k].darted_from)
      and keeps_on(old school[k], school[k], old habitat.lies)
  }

  lengths = Map.of(school, trout => (trout.id, Int(trout.length)))
  for edit trout in school {
    trout.memories.retain((_, memory) => trout.age - memory.age < memory_seconds)
    leave_track(trout, habitat, edit traces)
    match copy trout.activity {
      :resting => {
        consider_a_trip(edit trout, habitat, lengths, edit rng)
        if trout.activity is :resting and habitat.home_of(trout.id) is none {
          life.send_off(edit trout, :crowded_out, edit habitat, edit traces)
        }
      }
      :visiting(visit) => conclude(edit trout, visit, edit habitat, lengths, edit traces)
      :going_back(visit) =>
        going_back.conclude(edit trout, visit, edit habitat, lengths, edit traces)
      else => {}
    }
  }
}

spec fn are_true(lengths: Map<Int, Int>, school: [Trout]) -> Bool {
  every id, length in lengths {
    any trout in school { trout.id == id and trout.length == length }
  }
}

// A trout only stops going back once it's within 30 cm of that lie, and none starts here.
spec fn keeps_on(earlier: Trout, later: Trout, lies: [Lie]) -> Bool {
  later.going_back_to() == earlier.going_back_to()
    or (later.activity is :resting and any lie in lies {
      earlier.going_back_to() == lie.id and (lie.at - earlier.at()).length() < 30
    })
}

fn leave_track(trout: Trout, habitat: Habitat, edit traces: Traces) {
  if trout.activity is :hooked(_) { return }
  velocity = trout.body.velocity
  if habitat.home_of(trout.id) is none and velocity.length() > 30 {
    traces.tracks.push(Track {
      trout: trout.id,
      at: trout.at(),
      heading: velocity.normalize_or_zero(),
    })
  }
}

fn consider_a_trip(edit trout: Trout, habitat: Habitat, lengths: Map<Int, Int>, edit rng: Rng) {
  // A trout that has a lie stays in it until its next trip is due.
  claim if habitat.home_of(trout.id) is not none and old trout.age < old trout.next_trip {
    identical(trout, old trout)
  }

  home = habitat.home_of(trout.id)
  if home is not none and trout.age < trout.next_trip { return }
  trout.next_trip = trout.age + F32(22.0 + rng.float() * 30.0)

  // A trout's guesses are rough, so it doesn't always try the same place first.
  prospects = habitat.lies
    .filter(lie => is_worth_trying(trout, lie, habitat, lengths))
    .map(lie => (lie.id, appeal(trout, lie) + F32(rng.float() * 6.0 - 3.0)))
  (lie, best) = prospects.max_by(prospect => prospect.1) else return
  if home is some(own) and best < own.profit(trout.length, own.food) - curiosity { return }
  trout.activity = :visiting(Visit { lie })
}

fn is_worth_trying(trout: Trout, lie: Lie, habitat: Habitat, lengths: Map<Int, Int>) -> Bool {
  holder = habitat.tenancy.holder(lie.id) else return true
  holder != trout.id
    and lengths[holder] < trout.length + plainly_larger
    and trout.memories.get(lie.id)?.beaten_by != holder
}

// What a trout expects to gain at a lie, less something for the journey. Going upstream is the
// harder way, so one that's turned out tends to look downstream.
fn appeal(trout: Trout, lie: Lie) -> F32 {
  food = trout.memories.get(lie.id)?.food else lie.promise
  journey = (lie.at - trout.at()).length() + max(trout.at().x - lie.at.x, 0) * 1.5
  lie.profit(trout.length, food) - journey * 0.014
}

// A trout only turns out the holder of the lie that it came to, and only one that's shorter.
pub spec fn ousts_only_a_shorter_holder(
  trout: Trout,
  visit: Visit,
  lengths: Map<Int, Int>,
  earlier: Habitat,
  later: Habitat,
) -> Bool {
  every other, held in earlier.tenancy.homes {
    other == trout.id
      or later.tenancy.homes.get(other) == held
      or (held == visit.lie and lengths[other] < lengths[trout.id])
  }
}

// No lie changes hands unless the trout is right beside it.
pub spec fn wins_only_from_beside(
  trout: Trout,
  visit: Visit,
  earlier: Habitat,
  later: Habitat,
) -> Bool {
  identical(later.tenancy, earlier.tenancy)
    or (later.tenancy.homes.get(trout.id) == visit.lie
      and earlier.lie(visit.lie) is some(sought)
      and (sought.at - trout.at()).length() < 30)
}

// Ends a trip to sample a lie, if the trout has seen enough of it or has been too long on the way.
fn conclude(
  edit trout: Trout,
  visit: Visit,
  edit habitat: Habitat,
  lengths: Map<Int, Int>,
  edit traces: Traces,
) {
  claim ousts_only_a_shorter_holder(trout, visit, lengths, old habitat, habitat)
  claim wins_only_from_beside(trout, visit, old habitat, habitat)

  if visit.traveled > patience_seconds { trout.activity = :resting }
  lie = size_up(edit trout, visit, habitat) else return
  if habitat.home_of(trout.id) is some(own) {
    if lie.profit(trout.length, lie.food) < own.profit(trout.length, own.food) + loyalty { return }
    remember(edit trout, own)
  }

  if contest(edit trout, lie, edit habitat, lengths, edit traces) is :settled {
    traces.tell(:settled(trout.id, habitat.setting_of(lie.at)))
  }
}

// Once a trout is beside the lie and has seen enough, this ends its visit and returns the lie.
pub fn size_up(edit trout: Trout, visit: Visit, habitat: Habitat) -> Lie? {
  lie = try habitat.lie(visit.lie)
  is_beside = (lie.at - trout.at()).length() < sizing_up
  is_homeless = habitat.home_of(trout.id) is none
  if not is_beside or not visit.has_seen_enough(is_homeless) { return none }
  trout.activity = :resting
  remember(edit trout, lie)
  lie
}

fn remember(edit trout: Trout, lie: Lie) {
  trout.memories[lie.id] = Memory { food: lie.food, age: trout.age }
}

// A trout tries to take a lie that it has sized up. If it meets a holder, the news tells who won.
pub fn contest(
  edit trout: Trout,
  lie: Lie,
  edit habitat: Habitat,
  lengths: Map<Int, Int>,
  edit traces: Traces,
) -> Outcome {
  outcome = habitat.tenancy.contest(trout.id, lie.id, id => lengths[id])
  match outcome {
    :ousted(loser) => {
      traces.splash(lie.at, 64)
      traces.tell(:ousted(trout.id, loser, habitat.setting_of(lie.at)))
    }
    :yielded(holder) => {
      trout.memories[lie.id].beaten_by = holder
      traces.splash(lie.at, 26)
      traces.tell(:yielded(trout.id, holder, habitat.setting_of(lie.at)))
    }
    :settled | :no_such_lie => {}
  }

  outcome
}
