// How the water moves. It's worked out from a stream function, which gives each place the amount
// of water that passes between it and the middle of the stream. An obstacle flattens that function
// over itself and its wake. The water that's kept out of the wake then has to crowd past on either
// side, which is why slack water always has a fast current beside it.
import shading { Vec2, mix, saturate, smoothstep, vec2 }
import ./channel
import ./obstacles { Obstacle }

pub const columns = 192
pub const rows = 88
pub const cell_size: F32 = 5

// The top left corner of the grid.
pub const origin = vec2(-channel.margin, -220)

// The speed of open water in midstream, in centimeters a second, at the usual level.
const open_speed: F32 = 52

// `churn` runs from 0 to 1, and is highest along the edges of a wake.
pub data Water { velocity: Vec2, churn: F32 }

pub type Current { pub readonly cells: List<Water> }
  claim @cells.size == columns * rows

// `level` scales every speed, and is 1 when the river is neither low nor in spate.
pub fn Current.new(obstacles: [Obstacle], level: F32 = 1) -> Current {
  var flux = List.filled_by(columns * rows, cell => open_flux(center_of(cell)))
  var churn = List.filled(columns * rows, F32(0))
  for obstacle in obstacles.sorted_by(obstacle => obstacle.at.x) {
    add_wake(edit flux, edit churn, obstacle)
  }

  cells = List.filled_by(columns * rows, cell => Water {
    velocity: velocity_in(flux, cell % columns, cell / columns) * level,
    churn: churn[cell],
  })

  Current { cells }
}

pub fn Current.velocity(self, at: Vec2) -> Vec2 {
  place = (at - origin) / cell_size - vec2(0.5, 0.5)
  (column, row) = (place.x.to_int_clamped(0, columns - 2), place.y.to_int_clamped(0, rows - 2))
  (right, down) = (saturate(place.x - F32(column)), saturate(place.y - F32(row)))
  cell = row * columns + column
  upper = @cells[cell].velocity.mix(@cells[cell + 1].velocity, right)
  lower = @cells[cell + columns].velocity.mix(@cells[cell + columns + 1].velocity, right)
  upper.mix(lower, down)
}

pub fn Current.speed(self, at: Vec2) -> F32 { @velocity(at).length() }

fn center_of(cell: Int) -> Vec2 {
  origin + vec2(F32(cell % columns) + 0.5, F32(cell / columns) + 0.5) * cell_size
}

fn column_at(x: F32) -> Int { ((x - origin.x) / cell_size).to_int_clamped(0, columns - 1) }

fn row_at(y: F32) -> Int { ((y - origin.y) / cell_size).to_int_clamped(0, rows - 1) }

// With no obstacles, the water is fastest in the middle and still at the banks.
fn open_flux(at: Vec2) -> F32 {
  across = channel.across(at).clamp(-1, 1)
  (across - across.powi(7) / 7) * open_speed * 176
}

// How far behind its obstacle a wake reaches, and how wide the quickened water beside it is.
fn wake_length(obstacle: Obstacle) -> F32 { 20 + obstacle.radius * 8 }
fn seam_width(obstacle: Obstacle) -> F32 { 30 + obstacle.radius * 0.85 }

pub fn is_in_wake(obstacle: Obstacle, at: Vec2) -> Bool {
  0 < at.x - obstacle.at.x < wake_length(obstacle) and beside_wake(obstacle, at) < 8
}

fn add_wake(edit flux: [F32], edit churn: [F32], obstacle: Obstacle) {
  (center, span) = (obstacle.at, obstacle.radius + seam_width(obstacle))
  level = flux[row_at(center.y) * columns + column_at(center.x)]
  for row in row_at(center.y - span)..=row_at(center.y + span) {
    for column in column_at(center.x - span)..=column_at(center.x + wake_length(obstacle)) {
      cell = row * columns + column
      flux[cell] = mix(flux[cell], level, shelter(obstacle, center_of(cell)))
      churn[cell] = max(churn[cell], churn_from(obstacle, center_of(cell)))
    }
  }
}

// The distance from the obstacle, or from the tapering strip of water that lies behind it.
fn beside_wake(obstacle: Obstacle, at: Vec2) -> F32 {
  offset = at - obstacle.at
  taper = 1 - 0.8 * saturate(offset.x / wake_length(obstacle)).powi(2)
  vec2(min(offset.x, 0), offset.y).length() - obstacle.radius * taper
}

// The share of the current that an obstacle keeps from a place. Behind a boot that's a little over
// 1, so the water there turns back in an eddy. A small stone only slows it.
fn shelter(obstacle: Obstacle, at: Vec2) -> F32 {
  along = (at.x - obstacle.at.x) / wake_length(obstacle)
  behind = mix(0.62, 1.06, smoothstep(12, obstacles.boot_radius, obstacle.radius))
  strength = mix(1, behind, smoothstep(0.08, 0.3, along)) * smoothstep(1, 0.35, along)
  nearness = 1 - saturate(beside_wake(obstacle, at) / seam_width(obstacle))
  strength * nearness * nearness * smoothstep(0, 30, channel.to_bank(at))
}

fn churn_from(obstacle: Obstacle, at: Vec2) -> F32 {
  along = saturate((at.x - obstacle.at.x) / wake_length(obstacle))
  off_edge = beside_wake(obstacle, at) - 3
  smoothstep(9 + along * 26, 0, off_edge.abs()) * (1 - along)
}

fn velocity_in(flux: [F32], column: Int, row: Int) -> Vec2 {
  (left, right) = (max(column - 1, 0), min(column + 1, columns - 1))
  (up, down) = (max(row - 1, 0), min(row + 1, rows - 1))
  velocity = vec2(
    flux[down * columns + column] - flux[up * columns + column],
    flux[row * columns + left] - flux[row * columns + right],
  ) / (2 * cell_size)

  // A narrow gap between stones would otherwise make a jet of any speed.
  velocity / max(velocity.length() / (open_speed * 2.4), 1)
}
