import shading { vec2 }
import ../rules/darts { Length }
import ./foraging { Chase }
import ./obstacles
import ./stream { Stream }

test "a fly drifts just as an insect does, and is withdrawn where that would be washed away" {
  var stream = Stream(obstacles.opening())

  // The second insect has the same number as the first cast, and so wriggles alike.
  stream.scatter(vec2(60, 60), 2)
  stream.cast(:olive, stream.ledger.drift.insects[1].at)
  while stream.ledger.drift.insects.get(1) is some(insect) {
    expect stream.rod.fly()?.at == insect.at
    stream.step()
  }

  expect stream.rod.stage is :idle and stream.steps > 300
}

test "casting again replaces the fly, and a cast at the bank withdraws it" {
  var stream = Stream([])
  stream.cast(:olive, vec2(100, 0))
  stream.cast(:sedge, vec2(200, 50))
  expect stream.rod.fly() is some(fly) and (fly.pattern, fly.at) == (:sedge, vec2(200, 50))
  stream.cast(:sedge, vec2(200, 220))
  expect stream.rod.stage is :idle
}

test "a fly adds nothing to either side of the accounts" {
  var fished = Stream(obstacles.opening()), quiet = Stream(obstacles.opening())
  fished.cast(:mayfly, vec2(60, 60))
  for _ in 0..30 {
    fished.run_for(1)
    quiet.run_for(1)
    (with_fly, without) = (fished.ledger.drift, quiet.ledger.drift)
    expect with_fly.insects == without.insects
    expect (with_fly.arrived, with_fly.washed_away) == (without.arrived, without.washed_away)
  }
}

// In the current beside the boot, about a meter above the best lie.
pub const seam = vec2(205, 52)

// Trout in the lies behind the boot.
pub fn stocked(lengths: [Length]) -> Stream {
  var stream = Stream([obstacles.opening()[0]])
  stream.stock(lengths)
  stream
}

fn dart_for_fly(trout: Trout) -> Chase? {
  :chasing(chase) = trout.activity else return none
  if chase.dart.chance.prey is :fly(_) { chase } else { none }
}

// Casts at a place up to ten times, and stops as soon as something has happened.
fn cast_until(
  edit stream: Stream,
  pattern: Pattern,
  at: Vec2,
  has_happened: fn(Stream) -> Bool,
) -> Bool {
  for _ in 0..10 {
    stream.cast(pattern, at)
    for _ in 0..150 {
      stream.step()
      if has_happened(stream) { return true }
    }
  }

  false
}

fn is_chased(edit stream: Stream, pattern: Pattern) -> Bool {
  cast_until(edit stream, pattern, seam, now => dart_for_fly(now.trout[0]) is not none)
}

pub fn get_a_take(edit stream: Stream, pattern: Pattern) {
  expect cast_until(edit stream, pattern, seam, now => now.rod.trout() is not none)
}

pub fn run_steps(edit stream: Stream, steps: Int) {
  for _ in 0..steps { stream.step() }
}

test "a trout pays to take the fly, gains nothing, and drops it after a second and a half" {
  var stream = stocked([40])
  expect is_chased(edit stream, :olive)
  (was, meals) = (copy stream.ledger, stream.trout[0].meals)
  while stream.rod.trout() is none { stream.step() }
  expect stream.rod.stage is :taken(0, :olive, 0) and was.darting > 0

  stream.cast(:sedge, vec2(100, 0))
  stream.withdraw()
  run_steps(edit stream, 89)
  expect stream.rod.stage is :taken(0, :olive, _)
  stream.step()
  expect stream.rod.stage is :idle and stream.trout[0].activity is :resting
  expect stream.trout[0].is_home(stream.habitat) and stream.trout[0].meals == meals
  expect stream.ledger.drift.eaten == was.drift.eaten and stream.ledger.darting == was.darting
  expect was.reserve(0) - stream.ledger.reserve(0) == stream.ledger.swimming - was.swimming
  expect is_chased(edit stream, :olive)
}

test "from 45 cm, a trout only chases a mayfly pattern in the afternoon" {
  (length, wait, is_fooled) = each((44, 0, true), (45, 0, false), (45, 110, true))
  var stream = stocked([])
  stream.run_for(wait)
  stream.stock([length])
  expect is_chased(edit stream, :mayfly) == is_fooled
  expect stream.trout[0].length == length
}

test "a cast 29 cm from a trout is refused for its whole drift, though one downstream may take it" {
  (gap, is_refused) = each((F32(29), true), (F32(31), false))
  var stream = stocked([40, 38]), chasers = Set<Int>()
  for _ in 0..20 {
    while not stream.trout[0].is_home(stream.habitat) { stream.step() }
    stream.cast(:mayfly, stream.trout[0].at() + vec2(-0.28, 0.96) * gap)
    while stream.rod.fly() is some(fly) and fly.at.x < 450 {
      expect (stream.trout[0].refusal(fly, :mayfly) == :startled) == is_refused
      stream.step()
      for one in stream.trout {
        if dart_for_fly(one) is not none { chasers.add(one.id) }
      }
    }

    stream.withdraw()
    stream.run_for(2)
  }

  expect chasers.has(0) != is_refused and chasers.has(1)
}

test "a dart misses if the angler casts again, even right at its tip" {
  var stream = stocked([40])
  expect is_chased(edit stream, :olive)
  var undisturbed = copy stream
  while dart_for_fly(stream.trout[0]) is some(chase) and chase.petal.progress < 1 {
    stream.cast(:olive, chase.petal.tip)
    stream.step()
    undisturbed.step()
  }

  expect stream.rod.stage is :drifting(_) and undisturbed.rod.trout() == 0
}
