// The water that a hooked trout can reach, and the way from anywhere in it to the net. Stones can't
// be moved during a fight, so this is worked out once, on a grid.
import shading { Vec2, vec2 }
import ./arena
import ./channel
import ./obstacles { Obstacle }

const columns = 80
const rows = 40
const cell_size: F32 = 10

// A cell is roomy if its center is this far from every stone and bank, so all of it is in the
// water.
const elbow_room: F32 = 11

// `berth` is where the snout of a trout in the net lies, and `entry` is the open water that was
// nearest to the trout. `swims` has the distance to the berth from each cell that has a way there.
pub type Pool { pub readonly berth: Vec2, pub readonly entry: Vec2, swims: List<F32?> }

pub fn Pool.new(standing: [Obstacle], trout: Vec2) -> Pool {
  is_roomy = List.filled_by(
    columns * rows,
    cell => obstacles.clearance(standing, center_of(cell)) > elbow_room,
  )
  entry = best_of(is_roomy, at => (at - trout).length())
  is_reached = swims_from(entry, is_roomy).map(swim => swim is not none)
  berth = best_of(is_reached, at => awkwardness(at, standing))
  Pool { berth: center_of(berth), entry: center_of(entry), swims: swims_from(berth, is_roomy) }
}

// The net should be at a bank, with room for the whole trout. If stones shut the trout in, it has
// to reach out as far as that.
fn awkwardness(berth: Vec2, standing: [Obstacle]) -> F32 {
  is_cramped = berth.x > channel.length - 70
    or [F32(10), 30, 50].any(behind => obstacles.clearance(standing, berth + vec2(behind, 0)) < 22)
  (berth - arena.best_berth).length()
    + max(channel.to_bank(berth) - 40, 0) * 10
    + if is_cramped { 300 } else { 0 }
}

fn best_of(is_allowed: [Bool], fault: fn(Vec2) -> F32) -> Int {
  cells = List.filled_by(is_allowed.size, cell => cell).filter(cell => is_allowed[cell])
  cells.min_by(cell => fault(center_of(cell)))
    else panic("there are too few stones to fill the stream")
}

fn swims_from(start: Int, is_roomy: [Bool]) -> List<F32?> {
  var swims = List<F32?>.filled(is_roomy.size, none), waiting = Deque<(Int, F32)>()
  swims[start] = 0
  waiting.push_back((start, 0))
  while waiting.pop_front() is some((cell, so_far)) {
    if swims[cell] != so_far { continue }
    for next in cells_around(center_of(cell)) {
      swim = so_far + (center_of(next) - center_of(cell)).length()
      if not is_roomy[next] or (swims[next] is some(known) and known <= swim + 0.01) { continue }
      swims[next] = swim
      waiting.push_back((next, swim))
    }
  }

  swims
}

// The grid covers the part of the stream that every window shows.
fn center_of(cell: Int) -> Vec2 {
  vec2(F32(cell % columns) + 0.5, F32(cell / columns - rows / 2) + 0.5) * cell_size
}

// The cell that a place is in, and its neighbors.
fn cells_around(at: Vec2) -> List<Int> {
  column = (at.x / cell_size).floor().to_int_clamped(-2, columns + 1)
  row = (at.y / cell_size + F32(rows / 2)).floor().to_int_clamped(-2, rows + 1)
  var cells = List<Int>()
  for y in max(row - 1, 0)..min(row + 2, rows) {
    for x in max(column - 1, 0)..min(column + 2, columns) { cells.push(y * columns + x) }
  }

  cells
}

// Whether a place is in the water that the trout can reach.
pub fn Pool.has(self, at: Vec2) -> Bool {
  cells_around(at).min_by(cell => (center_of(cell) - at).length()) is some(cell)
    and @swims[cell] is not none
}

// `toward` is the next place to make for, and `distance` is the whole swim to the berth.
pub data Way { toward: Vec2, distance: F32 }

// It's none for a place that's well away from the open water.
pub fn Pool.way_from(self, at: Vec2) -> Way? {
  ways = cells_around(at).filter_map(cell => @swims[cell].map(swim => Way {
    toward: center_of(cell),
    distance: swim + (center_of(cell) - at).length(),
  }))

  // Of two ways that are as long, the one that looks farther ahead doesn't dither.
  ways.min_by(way => way.distance - (way.toward - at).length() * 0.1)
}
