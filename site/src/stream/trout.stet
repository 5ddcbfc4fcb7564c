// One trout, and what it does from moment to moment.
import random { Rng }
import shading { Vec2, sin, vec2 }
import ../rules/darts { Length }
import ../rules/drift { Species, brings_none_back }
import ../rules/ledger { Ledger, leaves_others_alone }
import ../rules/patterns { Pattern, Refusal }
import ../rules/rod { Fly, Rod }
import ./body { Body }
import ./channel
import ./foraging { Chase }
import ./habitat { Habitat }
import ./lies { Lie }
import ./struggle { Struggle }
import ./traces { Traces }

// A trout that's on the move hugs the bed, and feels only this share of the water's speed.
const shelter_of_bed: F32 = 0.3

// How many times a second a resting trout looks around, and the share of insects that it notices.
const glances = 4.0
const alertness = 0.55

// A swim to a lie. The times are the seconds spent on the way, and watching the food there.
pub data Visit { lie: Int, traveled: F32 = 0, watched: F32 = 0 }

// A trout with no lie is in a hurry.
pub fn Visit.has_seen_enough(self, is_homeless: Bool) -> Bool {
  @watched > if is_homeless { 0.9 } else { 2.2 }
}

// What a trout found at a lie, and its own age at the time.
pub data Memory { food: F32, age: F32, beaten_by: Int? = none }

pub type Farewell = hungry | crowded_out | spawning

// A trout that's `visiting` is sampling a lie, and one that's `going_back` has been released. One
// that's `hooked` is on the line or in the net.
pub type Activity =
  | resting
  | chasing(Chase)
  | visiting(Visit)
  | going_back(Visit)
  | leaving(Farewell)
  | hooked(Struggle)

// The ledger only deals in whole units, so `owed` is the part of a unit that hasn't been paid yet.
// `age` is how many seconds it has been in the stream, and `next_trip` is the age at which it will
// next think of sampling another lie. `hooked_by` has the patterns that it has learned to refuse.
// `darted_from` is the lie that its latest dart set out from, as that was at the time.
pub data Trout {
  id: Int,
  length: Length,
  body: Body,
  activity: Activity = :resting,
  memories: Map<Int, Memory> = Map(),
  hooked_by: List<Pattern> = [],
  darted_from: Lie? = none,
  next_trip: F32 = 8,
  meals: Int = 0,
  age: F32 = 0,
  owed: F32 = 0,
}

pub fn Trout.new(id: Int, length: Length, at: Vec2) -> Trout {
  Trout { id, length, body: Body(at, F32(length)) }
}

pub fn Trout.at(self) -> Vec2 { @body.snout() }

// The lie that it's on its way back to, after being released.
pub fn Trout.going_back_to(self) -> Int? {
  if @activity is :going_back(visit) { visit.lie } else { none }
}

pub spec fn Trout.owns_its_chase(self) -> Bool {
  if @activity is :chasing(chase) { chase.petal.trout == @id } else { true }
}

// Why it won't chase this fly, if it won't.
pub fn Trout.refusal(self, fly: Fly, hatching: Species) -> Refusal? {
  claim (result is none)
    == not (fly.startled.has(@id)
      or @hooked_by.has(fly.pattern)
      or (@length >= 45 and fly.pattern.imitates != hatching))

  patterns.refusal(fly.pattern, fly.startled.has(@id), @hooked_by, @length, hatching)
}

pub fn Trout.step(
  edit self,
  habitat: Habitat,
  hatching: Species,
  edit ledger: Ledger,
  edit rod: Rod,
  edit traces: Traces,
  edit rng: Rng,
  seconds: F32,
) {
  // A trout only ever eats the insect that it's chasing, and only with its snout right there. It
  // adds none to the drift, and moves none.
  claim ledger.drift.arrived == old ledger.drift.arrived
  claim brings_none_back(old ledger.drift, ledger.drift)
  claim every serial, insect in old ledger.drift.insects {
    identical(ledger.drift.insects.get(serial), some(insect))
      or (old @activity is :chasing(chase)
        and chase.dart.chance.prey == :insect(serial)
        and foraging.is_at_snout(insect.at, @at()))
  }

  // It takes the angler's fly on the same terms, and does nothing else to the rod.
  claim identical(rod, old rod)
    or (old @activity is :chasing(chase) and foraging.is_fair_take(chase, @at(), old rod, rod))

  // A dart for the fly gains it nothing.
  claim if old @activity is :chasing(chase) and chase.dart.chance.prey is :fly(_) {
    identical(ledger.drift, old ledger.drift) and ledger.reserve(@id) <= (old ledger).reserve(@id)
  }

  // It touches no other trout's energy, unless it has somehow been handed that trout's chase.
  claim (old @activity is :chasing(chase) and chase.petal.trout != old @id)
    or leaves_others_alone(old @id, old ledger, ledger)

  // A new chase is paid for under its own heading, and nothing else is booked there.
  claim ledger.darting - old ledger.darting
    == if old @activity is not :chasing(_) and @activity is :chasing(chase) {
      chase.dart.cost
    } else {
      0
    }

  // A trout only starts a chase for an insect that's in the drift and is worth more than it costs,
  // or for a fly that imitates such an insect and that it has no reason to refuse.
  claim if old @activity is not :chasing(_) and @activity is :chasing(chase) {
    chase.dart.length == @length and chase.petal.trout == @id and match chase.dart.chance.prey {
      :insect(serial) =>
        ledger.drift.insects.get(serial) is some(insect) and insect.species.worth > chase.dart.cost
      :fly(cast) => rod.stage is :drifting(fly)
        and fly.cast == cast
        and fly.pattern.imitates.worth > chase.dart.cost
        and @refusal(fly, hatching) is none
    }
  }

  // Its own step neither hooks it nor frees it. While it's hooked, it doesn't feed or pay to swim.
  claim @id == old @id and (@activity is :hooked(_)) == (old @activity is :hooked(_))
  claim if (old self).owns_its_chase() { @owns_its_chase() }
  claim if old @activity is :hooked(_) { identical(ledger, old ledger) }

  // It notes its lie as it sets out on a dart, and at no other time. It forgets no pattern.
  claim if old @activity is not :chasing(_) and @activity is :chasing(_) {
    @darted_from is some(lie) and habitat.tenancy.homes.get(@id) == lie.id
  } else {
    identical(@darted_from, old @darted_from)
  }

  claim @hooked_by == old @hooked_by

  // One that's going back keeps on while its lie is there. It gains nothing, and only pays to swim.
  claim if (old self).going_back_to() is some(sought) {
    (@going_back_to() == sought or habitat.lie(sought) is none)
      and ledger.swimming >= old ledger.swimming
      and ledger.reserve(@id) == (old ledger).reserve(@id) - (ledger.swimming - old ledger.swimming)
  } else {
    @going_back_to() is none
  }

  @age += seconds
  match copy @activity {
    :resting => @rest(habitat, @tempting(rod, hatching), edit ledger, edit rng, seconds)
    :chasing(chase) => @chase(chase, edit ledger, edit rod, edit traces, seconds)
    :visiting(visit) =>
      @activity = @approach(visit, habitat, seconds).map(Activity.visiting) else :resting
    :going_back(visit) =>
      @activity = @approach(visit, habitat, seconds).map(Activity.going_back) else :resting
    :leaving(farewell) => @leave(farewell, habitat, seconds)
    :hooked(_) => return  // It's moved and charged by `angling.step_captive`.
  }

  @body.trail(F32(@length), habitat.current.velocity(@body.middle()), seconds)
  @pay_for_swimming(habitat, edit ledger, seconds)
}

// The angler's fly, if there's one that would fool it.
pub fn Trout.tempting(self, rod: Rod, hatching: Species) -> Fly? {
  fly = try rod.fly()
  if @refusal(fly, hatching) is none { fly } else { none }
}

fn Trout.rest(
  edit self,
  habitat: Habitat,
  fly: Fly?,
  edit ledger: Ledger,
  edit rng: Rng,
  seconds: F32,
) {
  claim leaves_others_alone(old @id, old ledger, ledger)
  claim if old @activity is :resting and @activity is :chasing(chase) {
    match chase.dart.chance.prey {
      :insect(serial) =>
        ledger.drift.insects.get(serial) is some(insect) and insect.species.worth > chase.dart.cost
      :fly(cast) =>
        fly is some(lure) and lure.cast == cast and lure.pattern.imitates.worth > chase.dart.cost
    }
  }

  home = habitat.home_of(@id)?.at else @at()
  @body.swim_to(home + @sway(), habitat.obstacles, seconds)
  if not @is_home(habitat) or not rng.chance(glances * F64(seconds)) { return }
  var noticed = foraging.in_sight(@at(), ledger.drift, fly: fly)
  noticed.retain(_ => rng.chance(alertness))
  if foraging.start_chase(@id, @length, @at(), noticed, habitat, edit ledger) is some(chase) {
    @activity = :chasing(chase)
    @darted_from = habitat.home_of(@id)
  }
}

fn Trout.chase(
  edit self,
  take chase: Chase,
  edit ledger: Ledger,
  edit rod: Rod,
  edit traces: Traces,
  seconds: F32,
) {
  if chase.advance(edit ledger, edit rod, seconds) {
    traces.splash(chase.petal.tip, F32(@length) * 0.55)
    match chase.dart.chance.prey {
      :insect(_) => @meals += 1
      :fly(_) => traces.splash(chase.petal.tip, 90)
    }
  }

  @body.lead_to(chase.petal.snout(), seconds)

  // It starts nothing else with the fly in its mouth.
  is_done = chase.is_over() and rod.trout() != @id
  if is_done { traces.petals.push(chase.petal) }
  @activity = if is_done { :resting } else { :chasing(chase) }
}

// It draws up alongside the lie, where it and the holder can size each other up. Returns the visit
// as it then stands, or none if the lie has gone.
fn Trout.approach(edit self, take visit: Visit, habitat: Habitat, seconds: F32) -> Visit? {
  lie = try habitat.lie(visit.lie)
  is_held = habitat.tenancy.holder(lie.id) is not none
  goal = if is_held { lie.at + vec2(4, F32(15).copysign(-lie.at.y)) } else { lie.at }
  @body.swim_to(goal + @sway(), habitat.obstacles, seconds)
  if (goal - @at()).length() < 14 { visit.watched += seconds } else { visit.traveled += seconds }
  visit
}

// A trout that's beaten lets the current take it, and one that's thriving swims up against it.
fn Trout.leave(edit self, farewell: Farewell, habitat: Habitat, seconds: F32) {
  way: F32 = if farewell == :spawning { -1 } else { 1 }
  @body.swim_to(@at() + vec2(way * 20, 0), habitat.obstacles, seconds)
}

pub fn Trout.has_gone(self) -> Bool {
  match @activity {
    :leaving(:spawning) => @body.spine.all(joint => joint.x < -channel.margin)
    :leaving(_) => @body.spine.all(joint => joint.x > channel.length + channel.margin)
    else => false
  }
}

pub fn Trout.is_home(self, habitat: Habitat) -> Bool {
  habitat.home_of(@id) is some(home) and (home.at - @at()).length() < 6
}

// A resting trout is never quite still.
fn Trout.sway(self) -> Vec2 {
  vec2(sin(@age * 0.9 + F32(@id)), sin(@age * 0.6 + F32(@id) * 2)) * 1.6
}

fn Trout.pay_for_swimming(edit self, habitat: Habitat, edit ledger: Ledger, seconds: F32) {
  @owed += lies.swimming_cost(@length, @speed_through_water(habitat)) * seconds
  units = @owed.to_int_clamped(0, 1000)
  ledger.spend(@id, units, :swimming)
  @owed -= F32(units)
}

// A dart's cost is paid in advance, on top of what the trout would have spent at home.
fn Trout.speed_through_water(self, habitat: Habitat) -> F32 {
  home = habitat.home_of(@id)
  if @activity is :chasing(chase) {
    // It may have lost its lie since it set out.
    return home?.speed else lies.speed_over_body(habitat.current, chase.petal.root)
  }

  if home is some(lie) and @is_home(habitat) { return lie.speed }
  (@body.velocity - habitat.current.velocity(@at())).length() * shelter_of_bed
}
