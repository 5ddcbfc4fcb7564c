// What's on the end of the angler's line. There's room for just one thing, and it isn't part of the
// drift or the ledger, so a fly has no energy to give.
import shading { Vec2 }
import ./darts { Length }
import ./fight { Ending, Fight, Luck }
import ./patterns { Pattern }

// Times here are counted in the stream's steps.
pub const time_to_strike = 90
pub const time_in_net = 1200

// The angler's artificial fly. Each cast has its own number, and `startled` has the trout that it
// landed too near.
pub data Fly { cast: Int, pattern: Pattern, at: Vec2, startled: List<Int> }

// `waited` is how long the stage has lasted.
pub type Stage =
  | idle
  | drifting(Fly)
  | taken(trout: Int, pattern: Pattern, waited: Int)
  | playing(trout: Int, fight: Fight)
  | netted(trout: Int, waited: Int)

pub type Rod { pub readonly stage: Stage = :idle, pub readonly casts: Int = 0 }
  claim if @stage is :drifting(fly) { fly.cast == @casts }
  claim if @stage is :taken(_, _, waited) { 0 <= waited < 90 }
  // A trout only comes to have the fly by taking it, and is only hooked by a strike.
  claim every method except [give_to] { @trout() is none or @trout() == (old self).trout() }
  claim every method except [strike] { @captive() is none or @captive() == (old self).captive() }

pub fn Rod.new() -> Rod { Rod {} }

pub fn Rod.fly(self) -> Fly? {
  if @stage is :drifting(fly) { fly } else { none }
}

// The trout that has the fly.
pub fn Rod.trout(self) -> Int? {
  match @stage {
    :idle | :drifting(_) => none
    :taken(trout, _, _) | :playing(trout, _) | :netted(trout, _) => trout
  }
}

// The trout that's on the line or in the net.
pub fn Rod.captive(self) -> Int? {
  if @stage is :taken(_, _, _) { none } else { @trout() }
}

pub fn Rod.cast(edit self, pattern: Pattern, at: Vec2, take startled: List<Int>) {
  // There's no casting while a trout has the fly, and a new one can't be mistaken for the last.
  claim if old @trout() is none {
    @stage is :drifting(fly) and fly.cast > old @casts
  } else {
    identical(self, old self)
  }

  if @trout() is not none { return }
  @casts += 1
  @stage = :drifting(Fly { cast: @casts, pattern, at, startled })
}

pub fn Rod.move_fly(edit self, to: Vec2) {
  fly = @fly() else return
  @stage = :drifting(Fly { ..fly, at: to })
}

pub fn Rod.withdraw(edit self) {
  claim @fly() is none

  if @stage is :drifting(_) { @stage = :idle }
}

pub fn Rod.give_to(edit self, trout: Int) {
  fly = @fly() else return
  @stage = :taken(trout, fly.pattern, 0)
}

// A step passes. A trout that isn't struck in time drops the fly.
pub fn Rod.wait(edit self) {
  claim @captive() == (old self).captive()

  match copy @stage {
    :taken(_, _, waited) if waited + 1 >= time_to_strike => @stage = :idle
    :taken(trout, pattern, waited) => @stage = :taken(trout, pattern, waited + 1)
    :netted(trout, waited) => @stage = :netted(trout, waited + 1)
    else => {}
  }
}

pub fn Rod.strike(edit self, length: Length) {
  claim if old @stage is :taken(trout, _, _) {
    @captive() == trout
  } else {
    identical(self, old self)
  }

  if @stage is :taken(trout, _, _) { @stage = :playing(trout, Fight(length)) }
}

pub fn Rod.hold(edit self, is_held: Bool) {
  if edit @stage is :playing(_, fight) { fight.hold(is_held) }
}

// One step of the fight.
pub fn Rod.play(edit self, has_energy: Bool, luck: Luck) -> Ending? {
  :playing(trout, before) = copy @stage else return none
  var fight = before
  ending = fight.step(has_energy, luck)
  @stage = match ending {
    none => :playing(trout, fight)
    some(:landed) => :netted(trout, 0)
    some(:escaped(_)) => :idle
  }

  ending
}

pub fn Rod.empty_net(edit self) {
  if @stage is :netted(_, _) { @stage = :idle }
}
