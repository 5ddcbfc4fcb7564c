// What the rod does in the water.
import random { Rng }
import shading { Vec2 }
import ../rules/fight { Ending, most_luck }
import ../rules/ledger { Ledger, leaves_others_alone }
import ../rules/patterns { Pattern }
import ../rules/rod { Rod, time_in_net }
import ./channel
import ./going_back
import ./habitat { Habitat }
import ./insects
import ./pool { Pool }
import ./struggle { Struggle }
import ./traces { Landing, Traces }
import ./trout { Trout }

// A cast that lands this near a trout's snout startles it, in centimeters.
const too_near: F32 = 30

// A cast at the bank only withdraws the last one.
pub fn cast(edit rod: Rod, pattern: Pattern, at: Vec2, school: [Trout], edit traces: Traces) {
  // It startles just those whose snouts are within 30 cm.
  claim if rod.stage is :drifting(fly) {
    fly.pattern == pattern and every id: Int {
      fly.startled.has(id)
        == school.any(trout => trout.id == id and (trout.at() - at).length() <= 30)
    }
  }

  if rod.trout() is not none { return }
  rod.withdraw()
  if channel.to_bank(at) < 0 { return }
  startled = school.filter(trout => (trout.at() - at).length() <= too_near)
  rod.cast(pattern, at, startled.map(trout => trout.id))
  traces.splash(at, too_near)
}

pub fn carry_fly(edit rod: Rod, habitat: Habitat, time: F64, seconds: F32) {
  fly = rod.fly() else return
  match insects.carried(fly.at, fly.cast, habitat.current, time, seconds) {
    some(moved) => rod.move_fly(moved)
    none => rod.withdraw()
  }
}

// Hooks this trout, if it has just taken the fly.
pub fn strike(edit rod: Rod, edit trout: Trout, edit habitat: Habitat, edit traces: Traces) {
  // It loses its lie at once, and remembers the pattern.
  claim if old rod.stage is :taken(id, used, _) and id == old trout.id {
    rod.captive() == id
      and rod.stage is :playing(_, fight)
      and fight.length == trout.length
      and trout.activity is :hooked(_)
      and not habitat.tenancy.homes.has(id)
      and trout.hooked_by == old trout.hooked_by + [used]
      and identical(trout.darted_from, old trout.darted_from)
  } else {
    identical(rod, old rod) and identical(trout, old trout) and identical(habitat, old habitat)
  }

  :taken(taker, pattern, _) = copy rod.stage else return
  if taker != trout.id { return }
  :chasing(chase) = copy trout.activity else panic("a trout's dart lasts while it has the fly")

  // It may have lost its lie since it set out.
  setting = habitat.setting_of(habitat.home_of(trout.id)?.at else chase.petal.root)
  pool = Frozen.of(Pool(habitat.obstacles, trout.at()))
  rod.strike(trout.length)
  habitat.tenancy.vacate(trout.id)
  trout.hooked_by.push(pattern)
  trout.activity = :hooked(Struggle { pattern, setting, pool })
  traces.petals.push(chase.petal)
  traces.splash(trout.at(), 64)
  traces.tell(:hooked(trout.id, pattern))
}

// One step for this trout, if it's on the line or in the net.
pub fn step_captive(
  edit rod: Rod,
  edit trout: Trout,
  habitat: Habitat,
  edit ledger: Ledger,
  edit traces: Traces,
  edit rng: Rng,
  seconds: F32,
) {
  // On the line it pays what's due, or all that it has, under its own heading. In the net it's
  // free.
  spec due = if old rod.stage is :playing(_, fight) and old trout.activity is :hooked(_) {
    fight.due()
  } else {
    0
  }

  spec paid = min(due, (old ledger).reserve(old trout.id))
  claim ledger.reserve(trout.id) == (old ledger).reserve(trout.id) - paid
  claim ledger.fighting == old ledger.fighting + paid
  claim identical(ledger.drift, old ledger.drift)
    and leaves_others_alone(trout.id, old ledger, ledger)

  // It stays hooked for just as long as the rod has it, and doesn't grow.
  claim trout.id == old trout.id and trout.length == old trout.length
  claim if old trout.activity is not :hooked(_) {
    identical(trout, old trout) and identical(rod, old rod)
  } else if (old rod).captive() == trout.id {
    (trout.activity is :hooked(_) and rod.captive() == trout.id)
      or (rod.stage is :idle
        and if old rod.stage is :netted(_, _) {
          is_let_go(old trout, trout, habitat, ledger)
        } else {
          trout.activity is :resting
        })
  }

  claim identical(trout.darted_from, old trout.darted_from)
    and trout.hooked_by == old trout.hooked_by

  if trout.activity is not :hooked(_) { return }
  if rod.stage is :netted(_, _) {
    lie_in_net(edit rod, edit trout, habitat, ledger, edit traces, seconds)
  } else {
    fight_line(edit rod, edit trout, habitat, edit ledger, edit traces, edit rng, seconds)
  }
}

// It lies there for free, until its time is up.
fn lie_in_net(
  edit rod: Rod,
  edit trout: Trout,
  habitat: Habitat,
  ledger: Ledger,
  edit traces: Traces,
  seconds: F32,
) {
  (:netted(_, waited), :hooked(struggle)) = (copy rod.stage, copy trout.activity) else return
  struggle.lie_in_net(edit trout.body, trout.length, habitat, seconds)
  if waited >= time_in_net { release(edit rod, edit trout, habitat, ledger, edit traces) }
}

// It swims as the fight stands, and pays for that. Then the fight moves on, and may end.
fn fight_line(
  edit rod: Rod,
  edit trout: Trout,
  habitat: Habitat,
  edit ledger: Ledger,
  edit traces: Traces,
  edit rng: Rng,
  seconds: F32,
) {
  (:playing(_, fight), :hooked(before)) = (copy rod.stage, copy trout.activity) else return
  var struggle = before
  struggle.fight(edit trout.body, fight, habitat, seconds)
  trout.activity = :hooked(struggle)
  if fight.is_running and fight.steps % 8 == 0 { traces.splash(trout.body.middle(), 34) }
  ledger.spend(trout.id, fight.due(), :fighting)
  ending = rod.play(ledger.reserve(trout.id) > 0, rng.between(0, most_luck)) else return
  end_fight(edit trout, struggle, ending, edit traces)
}

fn end_fight(edit trout: Trout, struggle: Struggle, ending: Ending, edit traces: Traces) {
  match ending {
    :landed => traces.record(Landing {
      trout: trout.id,
      length: trout.length,
      pattern: struggle.pattern,
      setting: struggle.setting,
    })
    :escaped(escape) => {
      trout.activity = :resting
      traces.splash(trout.at(), 64)
      traces.tell(:escaped(trout.id, escape))
    }
  }
}

// A trout from the net is making for the lie that it darted from, if that's still there and it has
// any energy, and otherwise for none.
pub spec fn is_let_go(netted: Trout, freed: Trout, habitat: Habitat, ledger: Ledger) -> Bool {
  netted.darted_from is some(caught_from)
    and if ledger.reserve(netted.id) > 0 and habitat.find_again(caught_from) is some(lie) {
      freed.going_back_to() == lie.id
    } else {
      freed.activity is :resting
    }
}

// Lets this trout go, if it's in the net.
pub fn release(
  edit rod: Rod,
  edit trout: Trout,
  habitat: Habitat,
  ledger: Ledger,
  edit traces: Traces,
) {
  // Nothing else about it changes, so it's as wary as it was.
  claim if old rod.stage is :netted(id, _) and id == old trout.id {
    is_let_go(old trout, trout, habitat, ledger)
      and identical(trout, Trout { ..old trout, activity: trout.activity })
  } else {
    identical(trout, old trout)
  }

  :netted(netted, _) = copy rod.stage else return
  if netted != trout.id { return }
  rod.empty_net()
  going_back.set_out(edit trout, habitat, ledger)
  traces.record_fate(:released)
  traces.tell(:released(trout.id))
}

// Takes the trout that's in the net out of the stream, if there is one.
pub fn keep(edit rod: Rod, edit school: List<Trout>, edit ledger: Ledger, edit traces: Traces) {
  :netted(id, _) = copy rod.stage else return
  rod.empty_net()
  school.retain(trout => trout.id != id)
  ledger.keep(id)
  traces.record_fate(:kept)
  traces.tell(:kept(id))
}
