// The path of a dart. A trout goes out along one edge of a petal and comes back along the other, so
// the darts from one lie make a flower.
import math { pi }
import shading { Vec2, sin, sqrt }

// `progress` is 0 at the root, 1 at the tip and 2 when the trout is back. `age` is the seconds
// since then.
pub data Petal {
  trout: Int,
  root: Vec2,
  tip: Vec2,
  progress: F32 = 0,
  is_catch: Bool = false,
  age: F32 = 0,
}

pub fn Petal.length(self) -> F32 { (@tip - @root).length() }

// `along` runs from 0 at the root to 1 at the tip.
pub fn Petal.half_width(self, along: F32) -> F32 {
  (9 + @length() * 0.16) * along * sqrt(max(1 - along * along, 0))
}

// This points out of the edge that the trout leaves by, which is the one upstream.
pub fn Petal.outward_side(self) -> Vec2 {
  side = (@tip - @root).normalize_or_zero().perpendicular()
  if side.x > 0 { side * -1 } else { side }
}

// Where the trout's snout is now.
pub fn Petal.snout(self) -> Vec2 {
  along = sin(@progress * pi / 2)
  side: F32 = if @progress < 1 { 1 } else { -1 }
  @root.mix(@tip, along) + @outward_side() * (side * @half_width(along))
}
