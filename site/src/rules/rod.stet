// What's on the end of the angler's line. There's room for just one thing, and it isn't part of the
// drift or the ledger, so a fly has no energy to give.
import shading { Vec2 }
import ./patterns { Pattern }

// Each cast has its own number. `startled` has the trout that it landed too near.
pub data Fly { cast: Int, pattern: Pattern, at: Vec2, startled: List<Int> }

pub type Stage = idle | drifting(Fly)

pub type Rod { pub readonly stage: Stage = :idle, pub readonly casts: Int = 0 }
  claim if @stage is :drifting(fly) { fly.cast == @casts }

pub fn Rod.new() -> Rod { Rod {} }

pub fn Rod.fly(self) -> Fly? {
  if @stage is :drifting(fly) { fly } else { none }
}

pub fn Rod.cast(edit self, pattern: Pattern, at: Vec2, take startled: List<Int>) {
  // The new fly can't be mistaken for an earlier one.
  claim @stage is :drifting(fly) and fly.cast > old @casts

  @casts += 1
  @stage = :drifting(Fly { cast: @casts, pattern, at, startled })
}

pub fn Rod.move_fly(edit self, to: Vec2) {
  fly = @fly() else return
  @stage = :drifting(Fly { ..fly, at: to })
}

pub fn Rod.withdraw(edit self) {
  claim @fly() is none

  if @stage is :drifting(_) { @stage = :idle }
}
