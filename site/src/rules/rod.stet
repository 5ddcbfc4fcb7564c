// What's on the end of the angler's line. There's room for just one thing, and it isn't part of the
// drift or the ledger, so a fly has no energy to give.
import shading { Vec2 }
import ./patterns { Pattern }

// Times here are counted in the stream's steps.
pub const time_to_strike = 90

// Each cast has its own number. `startled` has the trout that it landed too near.
pub data Fly { cast: Int, pattern: Pattern, at: Vec2, startled: List<Int> }

// `waited` is how long the stage has lasted.
pub type Stage = idle | drifting(Fly) | taken(trout: Int, pattern: Pattern, waited: Int)

pub type Rod { pub readonly stage: Stage = :idle, pub readonly casts: Int = 0 }
  claim if @stage is :drifting(fly) { fly.cast == @casts }

pub fn Rod.new() -> Rod { Rod {} }

pub fn Rod.fly(self) -> Fly? {
  if @stage is :drifting(fly) { fly } else { none }
}

// The trout that has the fly.
pub fn Rod.trout(self) -> Int? {
  match @stage {
    :idle | :drifting(_) => none
    :taken(trout, _, _) => trout
  }
}

pub fn Rod.cast(edit self, pattern: Pattern, at: Vec2, take startled: List<Int>) {
  // There's no casting while a trout has the fly, and a new one can't be mistaken for the last.
  claim if old @trout() is none {
    @stage is :drifting(fly) and fly.cast > old @casts
  } else {
    identical(self, old self)
  }

  if @trout() is not none { return }
  @casts += 1
  @stage = :drifting(Fly { cast: @casts, pattern, at, startled })
}

pub fn Rod.move_fly(edit self, to: Vec2) {
  fly = @fly() else return
  @stage = :drifting(Fly { ..fly, at: to })
}

pub fn Rod.withdraw(edit self) {
  claim @fly() is none

  if @stage is :drifting(_) { @stage = :idle }
}

pub fn Rod.give_to(edit self, trout: Int) {
  fly = @fly() else return
  @stage = :taken(trout, fly.pattern, 0)
}

// A step passes.
pub fn Rod.wait(edit self) {
  :taken(trout, pattern, waited) = copy @stage else return
  @stage = if waited + 1 < time_to_strike { :taken(trout, pattern, waited + 1) } else { :idle }
}
