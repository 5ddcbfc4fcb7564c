import ../rules/drift { Insect }
import ./insects
import ./obstacles

const step_seconds: F32 = 1.0 / 60.0
const plenty = 100_000

// One trout of 42 cm in a stream where nothing hatches. It uses 4 units a second in still water,
// and the square of its speed through the water, divided by 62, on top of that.
data Tank {
  trout: Trout,
  habitat: Habitat,
  ledger: Ledger,
  rod: Rod = Rod(),
  traces: Traces,
  rng: Rng,
}

fn Tank.new(take habitat: Habitat, at: Vec2) -> Tank {
  var ledger = Ledger()
  ledger.admit(0, plenty)
  Tank { trout: Trout(0, 42, at), habitat, ledger, traces: Traces {}, rng: random.new(1) }
}

// The trout holds this lie, and is in it.
fn Tank.at_home(take habitat: Habitat, rank: Int) -> Tank {
  lie = copy habitat.lies[rank]
  _ = habitat.tenancy.contest(0, lie.id, _ => 42)
  Tank(habitat, lie.at)
}

fn Tank.step(edit self) {
  insects.carry(edit @ledger, @habitat.current, 0.0, step_seconds)
  @trout.step(@habitat, :olive, edit @ledger, edit @rod, edit @traces, edit @rng, step_seconds)
}

// Returns what the trout paid for swimming meanwhile.
fn Tank.swim(edit self, steps: Int) -> Int {
  before = @ledger.swimming
  for _ in 0..steps { @step() }
  @ledger.swimming - before
}

// Floats a mayfly past the trout again and again, until it goes for it.
fn Tank.tempt(edit self, offset: Vec2) -> Chase {
  at = @trout.at() + offset
  @ledger.add_insect(Insect { species: :mayfly, at })
  for _ in 0..600 {
    @ledger.move_insect(0, at)
    @step()
    if @trout.activity is :chasing(chase) { return chase }
  }

  panic("the trout wasn't tempted")
}

fn boot_alone() -> Habitat { Habitat([obstacles.opening()[0]]) }

test "a trout swims out to its insect, eats it there, and swims back" {
  var tank = Tank.at_home(boot_alone(), 0)
  chase = tank.tempt(each(vec2(-40, 55), vec2(-30, -60)))
  expect chase.petal.length() > 40
  var meals = List<(Int, Vec2)>(), steps = 0
  while tank.trout.activity is :chasing(_) {
    (before, eaten) = (tank.trout.at(), tank.ledger.drift.eaten)
    tank.step()
    steps += 1
    expect (tank.trout.at() - before).length() < 4 and steps < 150
    if tank.ledger.drift.eaten > eaten { meals.push((steps, tank.trout.at())) }
  }

  expect meals.size == 1 and tank.trout.meals == 1
  expect 0 <= meals[0].0 - chase.dart.chance.millis * 60 / 1000 <= 1
  expect (meals[0].1 - chase.petal.tip).length() < 0.01
  expect (tank.trout.at() - chase.petal.root).length() < 0.01
  expect tank.traces.petals.map(petal => petal.is_catch) == [true]
  expect tank.ledger.darting == chase.dart.cost
  expect tank.ledger.reserve(0) == plenty + 340 - chase.dart.cost - tank.ledger.swimming
}

test "a trout that holds no lie, or isn't in it, lets every insect go by" {
  var tank = each(Tank(boot_alone(), vec2(500, 0)), Tank.at_home(boot_alone(), 0))
  tank.trout.body = Body(vec2(700, 0), 42)
  tank.ledger.add_insect(Insect { species: :mayfly, at: Vec2.zero() })
  for _ in 0..180 {
    tank.ledger.move_insect(0, tank.trout.at() + vec2(-40, 0))
    tank.step()
    expect tank.trout.activity is :resting
  }
}

// Midstream runs at 50 to 55 cm/s. A trout leaves at 64 cm/s over the ground, and by the bed it
// feels 0.3 of its speed through the water: about 35 cm/s going up, 16 at a stand, and 4 going
// down.
test "away from a lie, it costs most to go upstream, less to stand, and least to go with the water" {
  (activity, low, high) = each(
    (Activity.leaving(:spawning), 45, 51),
    (Activity.resting, 14, 18),
    (Activity.leaving(:hungry), 8, 10),
  )
  var tank = Tank(Habitat([]), vec2(400, 0))
  tank.trout.activity = activity
  _ = tank.swim(60)
  expect low <= tank.swim(120) <= high
}

// It cruises at 85 cm/s, and so feels about 41.
test "a trip upstream to sample a lie is paid for at the rate of the water on the way" {
  var tank = Tank.at_home(boot_alone(), 1)
  tank.trout.body = Body(vec2(780, 0), 42)
  tank.trout.activity = :visiting(Visit { lie: tank.habitat.lies[0].id })
  _ = tank.swim(60)
  expect 59 <= tank.swim(120) <= 66
}

test "the fractions of a unit that a trout owes are all paid in the end, whatever its size" {
  var tank = Tank.at_home(boot_alone(), each(0, 3))
  (length, scale) = each((30, 0.5102), (42, 1.0), (60, 2.0408))
  tank.trout.length = length
  speed = F64(tank.habitat.home_of(0)?.speed else panic("no home"))
  due = 100.0 * scale * (4.0 + speed * speed / 62.0)
  expect (F64(tank.swim(6000)) - due).abs() < 1.1
}

test "a trout goes on paying for its lie's water while it darts, even if it's turned out meanwhile" {
  var tank = Tank.at_home(Habitat([]), 0)
  home = tank.habitat.home_of(0) else panic("no home")
  _ = tank.tempt(vec2(-20, F32(60).copysign(-home.at.y)))
  if each(false, true) {
    _ = tank.habitat.tenancy.contest(1, home.id, trout => 42 + trout)
  }

  expect home.speed > 25
  expect (F32(tank.swim(60)) - (4 + home.speed * home.speed / 62)).abs() < 3
  expect tank.trout.activity is :chasing(_)
}
