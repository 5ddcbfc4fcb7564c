// How a trout judges the insects that it sees, and chases the one that it chooses.
import shading { Vec2 }
import ../rules/darts { Chance, Dart, Length, Measure, Prey, Verdict }
import ../rules/drift { Drift, Insect, differs_only_in }
import ../rules/ledger { Ledger, leaves_others_alone }
import ../rules/rod { Fly, Rod }
import ./channel
import ./habitat { Habitat }
import ./obstacles
import ./petals { Petal }

// In centimeters. A trout sees this far, and takes an insect that's this near its snout.
pub const sight: F32 = 130
const gape: F32 = 7.5

// A trout pictures where an insect will be at each of these times.
const foresight_millis: [Measure; _] = [150, 300, 450, 600, 750, 900]

pub data Meeting { chance: Chance, at: Vec2 }

// The places where a trout at `from` could meet an insect, if that drifts as the current does.
pub fn foresee(from: Vec2, prey: Prey, insect: Insect, habitat: Habitat) -> List<Meeting> {
  claim never panics
  claim terminates
  claim every meeting in result {
    meeting.chance.prey == prey
      and meeting.chance.worth == insect.species.worth
      and meeting.chance.distance == measure((meeting.at - from).length())
      and not channel.is_past_the_end(meeting.at)
  }

  var meetings = List<Meeting>(), at = insect.at, before = 0
  for millis in foresight_millis {
    at += habitat.current.velocity(at) * (F32(millis - before) / 1000)
    before = millis
    if channel.is_past_the_end(at) { break }
    if not is_petal_clear(from, at, habitat) { continue }
    chance = Chance {
      prey,
      worth: insect.species.worth,
      distance: measure((at - from).length()),
      millis,
      current: measure(habitat.current.speed(from.mix(at, 0.7))),
    }

    meetings.push(Meeting { chance, at })
  }

  meetings
}

// Rounding up means that a trout never thinks a dart is easier than it is.
fn measure(amount: F32) -> Measure {
  claim if 0 <= amount <= 10_000 { amount <= F32(result) <= amount + 1.01 }

  amount.ceil().to_int_clamped(0, 10_000)
}

// Whether both edges of the petal keep clear of everything. The points that are tried are at most
// 20 cm apart, and even the smallest stone can't bulge 5 cm between two of them.
fn is_petal_clear(from: Vec2, to: Vec2, habitat: Habitat) -> Bool {
  for eighth in 0..16 {
    petal = Petal { trout: 0, root: from, tip: to, progress: F32(eighth) / 8 }
    if obstacles.clearance(habitat.obstacles, petal.snout()) <= 5 { return false }
  }

  true
}

// The insects that can be seen from a place. The angler's fly passes for the one that it imitates.
pub fn in_sight(from: Vec2, drift: Drift, fly: Fly? = none) -> List<(Prey, Insect)> {
  claim every (prey, insect) in result {
    match prey {
      :insect(serial) => drift.insects.get(serial)?.species == insect.species
      :fly(cast) =>
        fly is some(lure) and lure.cast == cast and lure.pattern.imitates == insect.species
    }
  }

  var seen = drift.insects.filter_map((serial, insect) => if (insect.at - from).length() < sight {
    (Prey.insect(serial), insect)
  } else {
    none
  })

  if fly is some(lure) and (lure.at - from).length() < sight {
    seen.push((:fly(lure.cast), Insect { species: lure.pattern.imitates, at: lure.at }))
  }

  seen
}

// What a trout makes of an insect, going by the best of its chances to meet it.
pub fn best_verdict(meetings: [Meeting], length: Length, reserve: Int) -> Verdict {
  // A watcher is told that it's worth chasing exactly when the trout would dart for it.
  claim (result == :worth_chasing)
    == (darts.choose(meetings.map(meeting => meeting.chance), length, reserve) is not none)

  verdicts = meetings.map(meeting => darts.judge(meeting.chance, length, reserve))
  if verdicts.has(:worth_chasing) { return :worth_chasing }
  if verdicts.has(:not_worth_it) { :not_worth_it } else { :out_of_reach }
}

// Only `start_chase` can make one of these, so there's no chase that hasn't been paid for.
pub type Chase { pub readonly dart: Dart, pub readonly petal: Petal }
  // The petal is as long as the dart that was judged.
  claim measure(@petal.length()) == @dart.chance.distance
  // It leads to a place where an insect could still be.
  claim not channel.is_past_the_end(@petal.tip)

// Chooses among the insects that a trout has noticed, and pays for the dart if there is one.
pub fn start_chase(
  trout: Int,
  length: Length,
  from: Vec2,
  noticed: [(Prey, Insect)],
  habitat: Habitat,
  edit ledger: Ledger,
) -> Chase? {
  // It darts whenever `choose` finds a dart among all that it foresees, and that's the one it
  // makes.
  spec foreseen = noticed.flat_map(((prey, insect)) => foresee(from, prey, insect, habitat))
  claim result?.dart
    == darts.choose(foreseen.map(meeting => meeting.chance), length, (old ledger).reserve(trout))

  // The trout pays the whole cost under the right heading, or nothing if it stays where it is.
  claim ledger.reserve(trout) == old ledger.reserve(trout) - (result?.dart.cost else 0)
  claim ledger.darting == old ledger.darting + (result?.dart.cost else 0)
  claim identical(ledger.drift, old ledger.drift) and leaves_others_alone(trout, old ledger, ledger)

  // The dart is this trout's, from where it is, and for an insect that's worth more than it costs.
  claim if result is some(chase) {
    chase.dart.length == length
      and chase.petal.trout == trout
      and identical(chase.petal.root, from)
      and any (prey, insect) in noticed {
        prey == chase.dart.chance.prey and insect.species.worth > chase.dart.cost
      }
  }

  meetings = noticed.flat_map(((prey, insect)) => foresee(from, prey, insect, habitat))
  dart = try darts.choose(meetings.map(meeting => meeting.chance), length, ledger.reserve(trout))
  meeting = try meetings.first_where(meeting => meeting.chance == dart.chance)
  ledger.spend(trout, dart.cost, :darting)
  Chase { dart, petal: Petal { trout, root: from, tip: meeting.at } }
}

pub fn Chase.is_over(self) -> Bool { @petal.progress >= 2 }

// How near a trout has to be to eat. The figure is repeated so that a claim can check `gape`.
pub spec fn is_at_snout(at: Vec2, snout: Vec2) -> Bool { (at - snout).length() < 7.5 }

// The fly has gone to the trout that was chasing that very cast, and had its snout right there.
pub spec fn is_fair_take(chase: Chase, snout: Vec2, earlier: Rod, later: Rod) -> Bool {
  earlier.stage is :drifting(fly)
    and chase.dart.chance.prey == :fly(fly.cast)
    and is_at_snout(fly.at, snout)
    and later.stage is :taken(trout, pattern, 0)
    and trout == chase.petal.trout
    and pattern == fly.pattern
}

// Returns true at the moment when the prey is caught. It may have wriggled aside by then, or gone
// to a quicker trout, or been withdrawn.
pub fn Chase.advance(edit self, edit ledger: Ledger, edit rod: Rod, seconds: F32) -> Bool {
  claim identical(@dart, old @dart) and @petal.trout == old @petal.trout
  claim if result and @dart.chance.prey is :insect(serial) {
    (old ledger).drift.insects.get(serial) is some(insect)
      and is_at_snout(insect.at, @petal.snout())
      and not ledger.drift.insects.has(serial)
      and ledger.reserve(@petal.trout) == (old ledger).reserve(@petal.trout) + insect.species.worth
      and differs_only_in(serial, old ledger.drift, ledger.drift)
  } else {
    identical(ledger, old ledger)
  }

  claim if result and @dart.chance.prey is :fly(_) {
    is_fair_take(self, @petal.snout(), old rod, rod)
  } else {
    identical(rod, old rod)
  }

  claim ledger.drift.arrived == old ledger.drift.arrived
  claim leaves_others_alone(@petal.trout, old ledger, ledger)

  if @petal.progress >= 1 {
    @petal.progress = min(@petal.progress + seconds / (0.35 + @petal.length() / 110), 2)
    return false
  }

  @petal.progress = min(@petal.progress + seconds * 1000 / F32(@dart.chance.millis), 1)
  if @petal.progress < 1 { return false }
  match @dart.chance.prey {
    :insect(serial) => {
      is_there = ledger.drift.insects.get(serial) is some(insect) and @can_bite(insect.at)
      @petal.is_catch = is_there and ledger.feed(@petal.trout, serial)
    }
    :fly(cast) => {
      @petal.is_catch = rod.fly() is some(fly) and fly.cast == cast and @can_bite(fly.at)
      if @petal.is_catch { rod.give_to(@petal.trout) }
    }
  }

  @petal.is_catch
}

fn Chase.can_bite(self, at: Vec2) -> Bool { (at - @petal.snout()).length() < gape }
