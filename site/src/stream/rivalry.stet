// How trout look for better lies, and what happens when two of them want the same one. A trout
// only learns how much food a lie really gets by going there.
import random { Rng }
import ../rules/tenancy { Outcome }
import ./habitat { Habitat }
import ./lies { Lie }
import ./life
import ./traces { Traces, Track }
import ./trout { Memory, Trout, Visit }

// A holder that's this many centimeters longer is plainly too large, even from far away.
const plainly_larger = 4

// A visitor has to be this near a lie to judge it or contest it, in centimeters.
const sizing_up: F32 = 30

// In energy a second. A trout will go and look at a lie that seems a little worse than its own, but
// it only moves to one that's clearly better.
const curiosity: F32 = 3
const loyalty: F32 = 4

const memory_seconds: F32 = 110

// A released trout that has its lie again samples no other for this long.
const homebound_seconds: F32 = 30

pub fn negotiate(edit school: [Trout], edit habitat: Habitat, edit traces: Traces, edit rng: Rng) {
  // Every contest goes by the trout's true lengths.
  claim before conclude(_, _, _, lengths, _) {
    every id, length in lengths {
      any trout in old school { trout.id == id and trout.length == length }
    }
  }

  // A trout that's hooked stays so, and only one that's visiting can gain a lie.
  claim school.size == old school.size and every k in 0..school.size {
    school[k].id == old school[k].id
      and (school[k].activity is :hooked(_)) == (old school[k].activity is :hooked(_))
  }

  claim every id, _ in habitat.tenancy.homes {
    (old habitat).tenancy.homes.has(id)
      or any trout in old school { trout.id == id and trout.activity is :visiting(_) }
  }

  // One that's going back keeps on until it's beside that lie. None forgets a pattern, or where it
  // darted from.
  claim every k in 0..school.size {
    school[k].hooked_by == old school[k].hooked_by
      and identical(school[k].darted_from, old school[k].darted_from)
      and keeps_on(old school[k], school[k], old habitat.lies)
  }

  lengths = Map.of(school, trout => (trout.id, Int(trout.length)))
  for edit trout in school {
    trout.memories.retain((_, memory) => trout.age - memory.age < memory_seconds)
    leave_track(trout, habitat, edit traces)
    match copy trout.activity {
      :resting => {
        consider_a_trip(edit trout, habitat, lengths, edit rng)
        if trout.activity is :resting and habitat.home_of(trout.id) is none {
          life.send_off(edit trout, :crowded_out, edit habitat, edit traces)
        }
      }
      :visiting(visit) => conclude(edit trout, visit, edit habitat, lengths, edit traces)
      else => {}
    }
  }
}

// A trout only stops going back once it's within 30 cm of that lie, and none starts here.
spec fn keeps_on(earlier: Trout, later: Trout, lies: [Lie]) -> Bool {
  later.going_back_to() == earlier.going_back_to()
    or (later.activity is :resting and any lie in lies {
      earlier.going_back_to() == lie.id and (lie.at - earlier.at()).length() < 30
    })
}

fn leave_track(trout: Trout, habitat: Habitat, edit traces: Traces) {
  if trout.activity is :hooked(_) { return }
  velocity = trout.body.velocity
  if habitat.home_of(trout.id) is none and velocity.length() > 30 {
    traces.tracks.push(Track {
      trout: trout.id,
      at: trout.at(),
      heading: velocity.normalize_or_zero(),
    })
  }
}

fn consider_a_trip(edit trout: Trout, habitat: Habitat, lengths: Map<Int, Int>, edit rng: Rng) {
  // A trout that has a lie stays in it until its next trip is due.
  claim if habitat.home_of(trout.id) is not none and old trout.age < old trout.next_trip {
    identical(trout, old trout)
  }

  home = habitat.home_of(trout.id)
  if home is not none and trout.age < trout.next_trip { return }
  trout.next_trip = trout.age + F32(22.0 + rng.float() * 30.0)

  // A trout's guesses are rough, so it doesn't always try the same place first.
  prospects = habitat.lies
    .filter(lie => is_worth_trying(trout, lie, habitat, lengths))
    .map(lie => (lie.id, appeal(trout, lie) + F32(rng.float() * 6.0 - 3.0)))
  (lie, best) = prospects.max_by(prospect => prospect.1) else return
  if home is some(own) and best < own.profit(trout.length, own.food) - curiosity { return }
  trout.activity = :visiting(Visit { lie })
}

fn is_worth_trying(trout: Trout, lie: Lie, habitat: Habitat, lengths: Map<Int, Int>) -> Bool {
  holder = habitat.tenancy.holder(lie.id) else return true
  holder != trout.id
    and lengths[holder] < trout.length + plainly_larger
    and trout.memories.get(lie.id)?.beaten_by != holder
}

// What a trout expects to gain at a lie, less something for the journey. Going upstream is the
// harder way, so one that's turned out tends to look downstream.
fn appeal(trout: Trout, lie: Lie) -> F32 {
  food = trout.memories.get(lie.id)?.food else lie.promise
  journey = (lie.at - trout.at()).length() + max(trout.at().x - lie.at.x, 0) * 1.5
  lie.profit(trout.length, food) - journey * 0.014
}

fn conclude(
  edit trout: Trout,
  visit: Visit,
  edit habitat: Habitat,
  lengths: Map<Int, Int>,
  edit traces: Traces,
) {
  // A visitor can only turn out the holder of the lie that it came to, and only one that's shorter.
  claim every other, held in old habitat.tenancy.homes {
    other == trout.id
      or habitat.tenancy.homes.get(other) == held
      or (held == visit.lie and lengths[other] < lengths[trout.id])
  }

  // No lie changes hands unless the visitor is right beside it.
  claim identical(habitat.tenancy, old habitat.tenancy)
    or (habitat.tenancy.homes.get(trout.id) == visit.lie
      and (old habitat).lie(visit.lie) is some(sought)
      and (sought.at - trout.at()).length() < 30)

  // One that gets its lie back has no trip due for 30 seconds.
  claim if visit.is_return and not identical(habitat.tenancy, old habitat.tenancy) {
    identical(trout.next_trip, trout.age + 30)
  }

  home = habitat.home_of(trout.id)
  if visit.is_given_up() { trout.activity = :resting }
  lie = habitat.lie(visit.lie) else return
  is_beside = (lie.at - trout.at()).length() < sizing_up
  if not is_beside or not visit.has_seen_enough(is_homeless: home is none) { return }
  trout.activity = :resting
  trout.memories[lie.id] = Memory { food: lie.food, age: trout.age }
  if home is some(own) {
    if lie.profit(trout.length, lie.food) < own.profit(trout.length, own.food) + loyalty { return }
    trout.memories[own.id] = Memory { food: own.food, age: trout.age }
  }

  outcome = habitat.tenancy.contest(trout.id, lie.id, id => lengths[id])
  if outcome is :yielded(holder) { trout.memories[lie.id].beaten_by = holder }
  is_back = visit.is_return and outcome is :settled | :ousted(_)
  if is_back { trout.next_trip = trout.age + homebound_seconds }
  report(outcome, trout.id, is_back, lie, habitat, edit traces)
}

fn report(
  outcome: Outcome,
  trout: Int,
  is_back: Bool,
  lie: Lie,
  habitat: Habitat,
  edit traces: Traces,
) {
  setting = habitat.setting_of(lie.at)
  match outcome {
    :settled => if not is_back { traces.tell(:settled(trout, setting)) }
    :ousted(loser) => {
      traces.splash(lie.at, 64)
      traces.tell(:ousted(trout, loser, setting))
    }
    :yielded(holder) => {
      traces.splash(lie.at, 26)
      traces.tell(:yielded(trout, holder, setting))
    }
    :no_such_lie => {}
  }

  if is_back { traces.tell(:returned(trout, setting)) }
}
