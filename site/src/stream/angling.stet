// What the rod does in the water.
import shading { Vec2 }
import ../rules/patterns { Pattern }
import ../rules/rod { Rod }
import ./channel
import ./habitat { Habitat }
import ./insects
import ./traces { Traces }
import ./trout { Trout }

// A cast that lands this near a trout's snout startles it, in centimeters.
const too_near: F32 = 30

// A cast at the bank only withdraws the last one.
pub fn cast(edit rod: Rod, pattern: Pattern, at: Vec2, school: [Trout], edit traces: Traces) {
  if rod.trout() is not none { return }
  rod.withdraw()
  if channel.to_bank(at) < 0 { return }
  startled = school.filter(trout => (trout.at() - at).length() <= too_near)
  rod.cast(pattern, at, startled.map(trout => trout.id))
  traces.splash(at, too_near)
}

pub fn carry_fly(edit rod: Rod, habitat: Habitat, time: F64, seconds: F32) {
  fly = rod.fly() else return
  match insects.carried(fly.at, fly.cast, habitat.current, time, seconds) {
    some(moved) => rod.move_fly(moved)
    none => rod.withdraw()
  }
}
