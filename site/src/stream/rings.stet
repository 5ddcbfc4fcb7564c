// The rings that spread when something breaks the surface.
import shading { Vec2 }
import ./current { Current }

// `size` is the radius that it will reach, and `age` runs from 0 to 1.
pub data Ring { at: Vec2, size: F32, age: F32 = 0 }

pub fn spread(edit rings: List<Ring>, current: Current, seconds: F32) {
  for edit ring in rings {
    ring.at += current.velocity(ring.at) * (seconds * 0.5)
    ring.age += seconds / (0.6 + ring.size / 45)
  }

  rings.retain(ring => ring.age < 1)
}
