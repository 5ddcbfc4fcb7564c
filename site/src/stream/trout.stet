// One trout, and what it does from moment to moment.
import shading { Vec2, sin, vec2 }
import ../rules/darts { Length }
import ../rules/ledger { Ledger }
import ./body { Body }
import ./habitat { Habitat }
import ./lies

// A trout that's on the move hugs the bed, and feels only this share of the water's speed.
const shelter_of_bed: F32 = 0.3

// The ledger only deals in whole units, so `owed` is the part of a unit that hasn't been paid yet.
// `age` is how many seconds it has been in the stream.
pub data Trout { id: Int, length: Length, body: Body, age: F32 = 0, owed: F32 = 0 }

pub fn Trout.new(id: Int, length: Length, at: Vec2) -> Trout {
  Trout { id, length, body: Body(at, F32(length)) }
}

pub fn Trout.at(self) -> Vec2 { @body.snout() }

pub fn Trout.step(edit self, habitat: Habitat, edit ledger: Ledger, seconds: F32) {
  @age += seconds
  home = habitat.home_of(@id)?.at else @at()
  @body.swim_to(home + @sway(), habitat.obstacles, seconds)
  @body.trail(F32(@length), habitat.current.velocity(@body.middle()), seconds)
  @pay_for_swimming(habitat, edit ledger, seconds)
}

// A resting trout is never quite still.
fn Trout.sway(self) -> Vec2 {
  vec2(sin(@age * 0.9 + F32(@id)), sin(@age * 0.6 + F32(@id) * 2)) * 1.6
}

fn Trout.pay_for_swimming(edit self, habitat: Habitat, edit ledger: Ledger, seconds: F32) {
  @owed += lies.swimming_cost(@length, @speed_through_water(habitat)) * seconds
  units = @owed.to_int_clamped(0, 1000)
  ledger.spend(@id, units, :swimming)
  @owed -= F32(units)
}

fn Trout.speed_through_water(self, habitat: Habitat) -> F32 {
  if habitat.home_of(@id) is some(home) and (home.at - @at()).length() < 12 { return home.speed }
  (@body.velocity - habitat.current.velocity(@at())).length() * shelter_of_bed
}
