// How a trout judges the insects that it sees, and chases the one that it chooses.
import shading { Vec2 }
import ../rules/darts { Chance, Dart, Length, Measure, Verdict }
import ../rules/drift { Drift, Insect, differs_only_in }
import ../rules/ledger { Ledger, leaves_others_alone }
import ./channel
import ./habitat { Habitat }
import ./obstacles
import ./petals { Petal }

// In centimeters. A trout sees this far, and takes an insect that's this near its snout.
pub const sight: F32 = 130
const gape: F32 = 7.5

// A trout pictures where an insect will be at each of these times.
const foresight_millis: [Measure; _] = [150, 300, 450, 600, 750, 900]

pub data Meeting { chance: Chance, at: Vec2 }

// The places where a trout at `from` could meet an insect, if that drifts as the current does.
pub fn foresee(from: Vec2, serial: Int, insect: Insect, habitat: Habitat) -> List<Meeting> {
  claim never panics
  claim terminates
  claim every meeting in result {
    meeting.chance.serial == serial
      and meeting.chance.worth == insect.species.worth
      and meeting.chance.distance == measure((meeting.at - from).length())
      and not channel.is_past_the_end(meeting.at)
  }

  var meetings = List<Meeting>(), at = insect.at, before = 0
  for millis in foresight_millis {
    at += habitat.current.velocity(at) * (F32(millis - before) / 1000)
    before = millis
    if channel.is_past_the_end(at) { break }
    if not is_open(from, at, habitat) { continue }
    chance = Chance {
      serial,
      worth: insect.species.worth,
      distance: measure((at - from).length()),
      millis,
      current: measure(habitat.current.speed(from.mix(at, 0.7))),
    }

    meetings.push(Meeting { chance, at })
  }

  meetings
}

// Rounding up means that a trout never thinks a dart is easier than it is.
fn measure(amount: F32) -> Measure {
  claim if 0 <= amount <= 10_000 { amount <= F32(result) <= amount + 1.01 }

  amount.ceil().to_int_clamped(0, 10_000)
}

// Whether both edges of the petal keep clear of everything. The points that are tried are at most
// 20 cm apart, and even the smallest stone can't bulge 5 cm between two of them.
fn is_open(from: Vec2, to: Vec2, habitat: Habitat) -> Bool {
  for eighth in 0..16 {
    petal = Petal { trout: 0, root: from, tip: to, progress: F32(eighth) / 8 }
    if obstacles.clearance(habitat.obstacles, petal.snout()) <= 5 { return false }
  }

  true
}

pub fn in_sight(from: Vec2, drift: Drift) -> List<(Int, Insect)> {
  drift.insects.filter_map((serial, insect) => if (insect.at - from).length() < sight {
    (serial, insect)
  } else {
    none
  })
}

// What a trout makes of an insect, going by the best of its chances to meet it.
pub fn best_verdict(meetings: [Meeting], length: Length, reserve: Int) -> Verdict {
  // A watcher is told that it's worth chasing exactly when the trout would dart for it.
  claim (result == :worth_chasing)
    == (darts.choose(meetings.map(meeting => meeting.chance), length, reserve) is not none)

  verdicts = meetings.map(meeting => darts.judge(meeting.chance, length, reserve))
  if verdicts.has(:worth_chasing) { return :worth_chasing }
  if verdicts.has(:not_worth_it) { :not_worth_it } else { :out_of_reach }
}

// Only `start_chase` can make one of these, so there's no chase that hasn't been paid for.
pub type Chase { pub readonly dart: Dart, pub readonly petal: Petal }
  // The petal is as long as the dart that was judged.
  claim measure(@petal.length()) == @dart.chance.distance
  // It leads to a place where an insect could still be.
  claim not channel.is_past_the_end(@petal.tip)

// Chooses among the insects that a trout has noticed, and pays for the dart if there is one.
pub fn start_chase(
  trout: Int,
  length: Length,
  from: Vec2,
  noticed: [(Int, Insect)],
  habitat: Habitat,
  edit ledger: Ledger,
) -> Chase? {
  // It darts whenever `choose` finds a dart among all that it foresees, and that's the one it
  // makes.
  spec foreseen = noticed.flat_map(((serial, insect)) => foresee(from, serial, insect, habitat))
  claim result?.dart
    == darts.choose(foreseen.map(meeting => meeting.chance), length, (old ledger).reserve(trout))

  // The trout pays the whole cost under the right heading, or nothing if it stays where it is.
  claim ledger.reserve(trout) == old ledger.reserve(trout) - (result?.dart.cost else 0)
  claim ledger.darting == old ledger.darting + (result?.dart.cost else 0)
  claim identical(ledger.drift, old ledger.drift) and leaves_others_alone(trout, old ledger, ledger)

  // The dart is this trout's, from where it is, and for an insect that's worth more than it costs.
  claim if result is some(chase) {
    chase.dart.length == length
      and chase.petal.trout == trout
      and identical(chase.petal.root, from)
      and any (serial, insect) in noticed {
        serial == chase.dart.chance.serial and insect.species.worth > chase.dart.cost
      }
  }

  meetings = noticed.flat_map(((serial, insect)) => foresee(from, serial, insect, habitat))
  dart = try darts.choose(meetings.map(meeting => meeting.chance), length, ledger.reserve(trout))
  meeting = try meetings.first_where(meeting => meeting.chance == dart.chance)
  ledger.spend(trout, dart.cost, :darting)
  Chase { dart, petal: Petal { trout, root: from, tip: meeting.at } }
}

pub fn Chase.is_over(self) -> Bool { @petal.progress >= 2 }

// How near a trout has to be to eat. The figure is repeated so that a claim can check `gape`.
pub spec fn is_at_snout(insect: Insect, snout: Vec2) -> Bool { (insect.at - snout).length() < 7.5 }

// Returns true at the moment when the insect is caught. It may have wriggled aside by then, or gone
// to a quicker trout.
pub fn Chase.advance(edit self, edit ledger: Ledger, seconds: F32) -> Bool {
  spec prey = (old ledger).drift.insects.get((old self).dart.chance.serial)
  claim identical(@dart, old @dart) and @petal.trout == old @petal.trout
  claim if result {
    prey is some(insect)
      and is_at_snout(insect, @petal.snout())
      and not ledger.drift.insects.has(@dart.chance.serial)
      and ledger.reserve(@petal.trout) == (old ledger).reserve(@petal.trout) + insect.species.worth
  } else {
    identical(ledger, old ledger)
  }

  claim ledger.drift.arrived == old ledger.drift.arrived
  claim differs_only_in(@dart.chance.serial, old ledger.drift, ledger.drift)
  claim leaves_others_alone(@petal.trout, old ledger, ledger)

  if @petal.progress >= 1 {
    @petal.progress = min(@petal.progress + seconds / (0.35 + @petal.length() / 110), 2)
    return false
  }

  @petal.progress = min(@petal.progress + seconds * 1000 / F32(@dart.chance.millis), 1)
  if @petal.progress < 1 { return false }
  serial = @dart.chance.serial
  is_there = ledger.drift.insects.get(serial) is some(insect)
    and (insect.at - @petal.snout()).length() < gape
  @petal.is_catch = is_there and ledger.feed(@petal.trout, serial)
  @petal.is_catch
}
