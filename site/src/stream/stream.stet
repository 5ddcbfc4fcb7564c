// The whole world. It knows nothing of the page or the GPU.
import random { Rng }
import shading { Vec2 }
import ../rules/darts { Length }
import ../rules/drift { Drift, Insect, brings_none_back }
import ../rules/ledger { Ledger, leaves_others_alone }
import ../rules/patterns { Pattern }
import ../rules/rod { Rod }
import ./angling
import ./channel
import ./day { Hour }
import ./habitat { Habitat }
import ./insects
import ./life
import ./obstacles { Obstacle }
import ./rivalry
import ./traces { Traces }
import ./trout { Trout }

pub const steps_a_second = 60
const step_seconds: F32 = 1.0 / 60.0
const steps_a_review = 12

const opening_lengths: [Length; _] = [56, 50, 46, 43, 40, 38, 36, 34, 32, 31]

// `welcomes_newcomers` is whether new trout arrive by themselves.
pub type Stream {
  pub readonly steps: Int = 0,
  pub habitat: Habitat,
  pub readonly ledger: Ledger = Ledger(),
  pub readonly trout: List<Trout> = [],
  pub readonly traces: Traces = Traces {},
  pub readonly rod: Rod = Rod(),
  welcomes_newcomers: Bool = false,
  next_trout: Int = 0,
  rng: Rng,
}
  // Nothing that happens in the stream brings back an insect that has gone.
  claim every pub method { brings_none_back(old @ledger.drift, @ledger.drift) }
  // No two trout have the same id, and none is on another's chase.
  claim every later in 0..@trout.size {
    every earlier in 0..later { @trout[earlier].id < @trout[later].id }
  }
  claim every one in @trout { one.id < @next_trout and one.owns_its_chase() }
  // Just the one that the rod has is hooked.
  claim if @rod.trout() is some(id) { id < @next_trout }
  claim every one in @trout { (one.activity is :hooked(_)) == (@rod.captive() == one.id) }

// A trout that's on the line or in the net holds no lie.
pub spec fn is_captive_homeless(rod: Rod, habitat: Habitat) -> Bool {
  if rod.captive() is some(id) { not habitat.tenancy.homes.has(id) } else { true }
}

// A stream with no trout or insects in it yet, to which no trout come by themselves.
pub fn Stream.new(take standing: List<Obstacle>, seed: Int = 1) -> Stream {
  Stream { habitat: Habitat(standing), rng: random.new(seed) }
}

// The stream as a visitor first finds it, when it has been running for a while.
pub fn Stream.opening() -> Stream {
  var stream = Stream(obstacles.opening())
  stream.stock(opening_lengths)
  stream.run_for(75)
  stream.welcomes_newcomers = true
  stream
}

// Puts new trout straight into the best lies, in order, for as long as there are any.
pub fn Stream.stock(edit self, lengths: [Length]) {
  for rank, length in lengths {
    lie = copy @habitat.lies.get(rank) else return
    id = @admit(length, lie.at)
    _ = @habitat.tenancy.contest(id, lie.id, _ => 0)
  }
}

fn Stream.admit(edit self, length: Length, at: Vec2) -> Int {
  id = life.free_id(@next_trout, @trout)
  @next_trout = id + 1
  @trout.push(Trout(id, length, at))
  @ledger.admit(id, life.arriving_reserve(length))
  id
}

// In seconds.
pub fn Stream.time(self) -> F64 { F64(@steps) / steps_a_second }

pub fn Stream.hour(self) -> Hour { day.hour_at(@time()) }

pub fn Stream.step(edit self) {
  // Left to itself, the stream only gets insects at its very top, which is above even the widest
  // view.
  claim before Drift.add(_, insect) { insect.at.x < -40 }
  claim if is_captive_homeless(old @rod, old @habitat) { is_captive_homeless(@rod, @habitat) }

  @steps += 1
  @habitat.let_fall(edit @traces, step_seconds)
  hour = @hour()
  insects.hatch(edit @ledger, edit @rng, hour, step_seconds)
  insects.carry(edit @ledger, @habitat.current, @time(), step_seconds)
  angling.carry_fly(edit @rod, @habitat, @time(), step_seconds)
  @rod.wait()
  if @steps % steps_a_review == 0 { @review() }

  for edit one in @trout {
    invariant brings_none_back(old @ledger.drift, @ledger.drift)

    one.step(@habitat, hour.hatch, edit @ledger, edit @rod, edit @traces, edit @rng, step_seconds)
    angling.step_captive(
      edit @rod,
      edit one,
      @habitat,
      edit @ledger,
      edit @traces,
      edit @rng,
      step_seconds,
    )
  }

  @traces.fade(@habitat, step_seconds)
}

// A step does this too. It's for when the stream is paused, so that nothing hangs in the air.
pub fn Stream.let_fall(edit self, seconds: F32) {
  // No time passes for the trout, the insects, the accounts or the rod, and no dice are thrown.
  claim @steps == old @steps and identical(@rng, old @rng) and identical(@rod, old @rod)
  claim identical(@trout, old @trout) and identical(@ledger, old @ledger)

  @habitat.let_fall(edit @traces, seconds)
}

// The slower business, which doesn't need every step.
fn Stream.review(edit self) {
  claim identical(@ledger.drift, old @ledger.drift) and identical(@rod, old @rod)
  claim if is_captive_homeless(old @rod, old @habitat) { is_captive_homeless(@rod, @habitat) }

  @habitat.review(@ledger.drift, step_seconds * steps_a_review)

  // Those that are due to leave go first, so that they turn nobody out on their way.
  for edit one in @trout {
    life.mature(edit one, edit @habitat, edit @ledger, edit @traces)
  }

  rivalry.negotiate(edit @trout, edit @habitat, edit @traces, edit @rng)
  for one in @trout {
    if one.has_gone() { @ledger.dismiss(one.id) }
  }

  @trout.retain(one => not one.has_gone())
  if @welcomes_newcomers { @welcome() }
}

fn Stream.welcome(edit self) {
  length = life.newcomer(@trout.size, edit @rng, step_seconds * steps_a_review) else return
  at = channel.place(-channel.margin - F32(length), F32(@rng.float() - 0.5))
  id = @admit(length, at)
  @traces.tell(:arrived(id, length))
}

pub fn Stream.run_for(edit self, seconds: Int) {
  for _ in 0..seconds * steps_a_second { @step() }
}

// The trout whose body is nearest to a place, if that's close enough to be a touch.
pub fn Stream.trout_at(self, at: Vec2) -> Int? {
  nearest = try @trout.min_by(one => one.body.distance_to(at))
  if nearest.body.distance_to(at) < 13 { nearest.id } else { none }
}

pub fn Stream.random_place(edit self) -> Vec2 {
  channel.place(F32(60.0 + @rng.float() * 560.0), F32(@rng.float() * 1.3 - 0.65))
}

// Throws flies around a place. Those that miss the water are never part of the drift.
pub fn Stream.scatter(edit self, center: Vec2, count: Int) {
  claim before Drift.add(_, insect) { insect.species == :bluebottle }

  for _ in 0..count {
    at = insects.near(center, 8 + F32(count) * 3, edit @rng)
    is_on_water = obstacles.clearance(@habitat.obstacles, at) > 0
    if is_on_water and insects.add(edit @ledger, Insect { species: :bluebottle, at }) {
      @traces.splash(at, 14)
    }
  }
}

pub fn Stream.cast(edit self, pattern: Pattern, at: Vec2) {
  claim identical(@ledger, old @ledger)

  angling.cast(edit @rod, pattern, at, @trout, edit @traces)
}

pub fn Stream.withdraw(edit self) { @rod.withdraw() }

pub fn Stream.strike(edit self) {
  claim identical(@ledger, old @ledger)
  claim if is_captive_homeless(old @rod, old @habitat) { is_captive_homeless(@rod, @habitat) }

  // It can only hook the trout that has taken the fly.
  claim @rod.trout() == (old @rod).trout()

  for edit one in @trout {
    angling.strike(edit @rod, edit one, edit @habitat, edit @traces)
  }
}

pub fn Stream.hold_line(edit self, is_held: Bool) { @rod.hold(is_held) }

pub fn Stream.release(edit self) {
  claim identical(@ledger, old @ledger)

  // The trout that was in the net makes for the lie that it darted from.
  claim if old @rod.stage is :netted(id, _) {
    @trout.size == old @trout.size and every k in 0..@trout.size {
      @trout[k].id != id or angling.is_let_go(old @trout[k], @trout[k], @habitat, @ledger)
    }
  }

  for at, edit one in @trout {
    invariant if old @rod.stage is :netted(id, _) {
      (identical(@rod, old @rod) or any k in 0..at { old @trout[k].id == id })
        and every k in 0..at {
          old @trout[k].id != id or angling.is_let_go(old @trout[k], @trout[k], @habitat, @ledger)
        }
    }

    angling.release(edit @rod, edit one, @habitat, @ledger, edit @traces)
  }
}

pub fn Stream.keep(edit self) {
  // Only a trout in the net can be kept. It goes for good, with just the energy that it had.
  claim if old @rod.stage is :netted(id, _) {
    @trout.all(one => one.id != id)
      and not @ledger.reserves.has(id)
      and @ledger.kept == old @ledger.kept + (old @ledger).reserve(id)
      and leaves_others_alone(id, old @ledger, @ledger)
  } else {
    identical(self, old self)
  }

  angling.keep(edit @rod, edit @trout, edit @ledger, edit @traces)
}
