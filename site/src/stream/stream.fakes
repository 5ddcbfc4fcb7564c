// How tests set up a stream, and bring a trout as far as the net. This file can reach inside a
// Stream, and any test can import these names from ./stream.
import shading { vec2 }

// Two of the opening stream's lies.
pub const boot_lie = vec2(310, 8)
pub const bank_lie = vec2(310, 144)

// In the current beside the boot, about a meter above the best lie.
pub const seam = vec2(205, 52)

// For generated tests. These places reach beyond the water on every side.
pub fn place_from_bytes(x: u8, y: i8) -> Vec2 { vec2(F32(x) * 3.5 - 45, F32(y) * 2) }

// A stream with just the boot in it, and trout in its best lies, which are behind the boot.
pub fn stocked(lengths: [Length]) -> Stream {
  var stream = Stream([obstacles.opening()[0]])
  stream.stock(lengths)
  stream
}

// Puts in the opening's ten trout, and lets others come.
pub fn stock_like_opening(edit stream: Stream) {
  stream.stock(opening_lengths)
  stream.welcomes_newcomers = true
}

// Adds a trout that holds the lie at this place.
pub fn put_in(edit stream: Stream, length: Length, at: Vec2) {
  lie = copy stream.habitat.lies.first_where(lie => lie.at == at) else panic("no lie is there")
  id = stream.admit(length, at)
  expect stream.habitat.tenancy.contest(id, lie.id, _ => 0) == :settled
}

pub fn alter(edit stream: Stream, trout: Int, change: fn(edit Trout)) {
  change(edit stream.trout[trout])
}

// It samples no other lie for as long as any test lasts.
pub fn keep_at_home(edit stream: Stream, trout: Int) { stream.trout[trout].next_trip = 1000 }

// Takes all of a trout's energy but this much.
pub fn leave_with(edit stream: Stream, trout: Int, reserve: Int) {
  stream.ledger.spend(trout, stream.ledger.reserve(trout) - reserve, :swimming)
}

pub fn run_steps(edit stream: Stream, steps: Int) {
  for _ in 0..steps { stream.step() }
}

// Casts at a place up to ten times, and stops as soon as something has happened.
pub fn cast_until(
  edit stream: Stream,
  pattern: Pattern,
  at: Vec2,
  has_happened: fn(Stream) -> Bool,
  steps_adrift: Int = 150,
) -> Bool {
  for _ in 0..10 {
    stream.cast(pattern, at)
    for _ in 0..steps_adrift {
      stream.step()
      if has_happened(stream) { return true }
    }
  }

  false
}

pub fn get_a_take(edit stream: Stream, pattern: Pattern, at: Vec2 = seam) {
  expect cast_until(edit stream, pattern, at, now => now.rod.trout() is not none)
}

// Trout 0 takes a fly, wherever its lie is. It's kept from wandering off until then, and is free to
// at any time afterward.
pub fn tempt(edit stream: Stream, pattern: Pattern) {
  home = stream.habitat.home_of(0)?.at else panic("it has no lie")
  keep_at_home(edit stream, 0)
  get_a_take(edit stream, pattern, at: home + vec2(-100, F32(44).copysign(100 - home.y)))
  expect stream.rod.trout() == 0
  stream.trout[0].next_trip = 0
}

// Holds while the trout rests, and gives line while it runs.
pub fn land(edit stream: Stream) {
  while stream.rod.stage is :playing(_, fight) {
    stream.hold_line(not fight.is_running)
    stream.step()
  }

  expect stream.rod.stage is :netted(_, 0)
}

// One trout of 40 cm, among the opening's stones, which has just taken an olive pattern.
pub fn taken_from(lie: Vec2) -> Stream {
  var stream = Stream(obstacles.opening())
  put_in(edit stream, 40, lie)
  tempt(edit stream, :olive)
  stream
}

// The same trout, once it's in the net with this much energy.
pub fn landed_from(lie: Vec2, reserve: Int = 520) -> Stream {
  var stream = taken_from(lie)
  stream.strike()
  land(edit stream)
  leave_with(edit stream, 0, reserve)
  stream
}
