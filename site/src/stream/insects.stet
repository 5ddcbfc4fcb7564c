// How insects reach the water, and how it carries them.
import math { tau }
import random { Rng }
import shading { Vec2, direction, vec2 }
import ../rules/drift { Insect, Species, brings_none_back }
import ../rules/ledger { Ledger }
import ./channel
import ./current { Current }
import ./day { Hour }

// No more are added while this many are adrift, however many flies are thrown.
pub const most_adrift = 400

// Now and then, an insect comes into view from upstream.
pub fn hatch(edit ledger: Ledger, edit rng: Rng, hour: Hour, seconds: F32) {
  if not rng.chance(hour.insects * F64(seconds)) { return }
  usual: Species = if rng.chance(0.55) { :midge } else { :olive }
  species = if rng.chance(0.5) { hour.hatch } else { usual }
  at = channel.place(-channel.margin, F32(rng.float() * 1.64 - 0.82))
  _ = add(edit ledger, Insect { species, at })
}

// Returns false if there's no room for it.
pub fn add(edit ledger: Ledger, insect: Insect) -> Bool {
  if ledger.drift.insects.size >= most_adrift { return false }
  ledger.add_insect(insect)
  true
}

// A random place within a circle.
pub fn near(center: Vec2, radius: F32, edit rng: Rng) -> Vec2 {
  center + direction(F32(rng.float() * tau)) * (F32(rng.float().sqrt()) * radius)
}

pub fn carry(edit ledger: Ledger, current: Current, time: F64, seconds: F32) {
  claim brings_none_back(old ledger.drift, ledger.drift)
  claim ledger.drift.arrived == old ledger.drift.arrived

  for (serial, at) in ledger.drift.insects.map((serial, insect) => (serial, insect.at)) {
    match carried(at, serial, current, time, seconds) {
      some(moved) => ledger.move_insect(serial, moved)
      none => ledger.wash_away(serial)
    }
  }
}

// Where something that floats will be after this step, or none if it's washed away.
pub fn carried(at: Vec2, serial: Int, current: Current, time: F64, seconds: F32) -> Vec2? {
  moved = at + (current.velocity(at) + wriggle(serial, time)) * seconds
  if channel.is_past_the_end(moved) { none } else { channel.off_the_bank(moved, 12) }
}

// An insect's own efforts, which no trout can foresee, and a breeze that clears out the eddies.
fn wriggle(serial: Int, time: F64) -> Vec2 {
  angle = F64(serial) * 2.4 + time * (0.5 + F64(serial % 7) * 0.2)
  direction(F32(angle.floor_mod(tau))) * 6 + vec2(3, 0)
}
