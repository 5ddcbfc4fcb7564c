import shading { vec2 }
import ../rules/ledger { Ledger }
import ../rules/rod { Rod }
import ./habitat { Setting }
import ./obstacles { Obstacle }
import ./stream { Stream, stocked }

fn setting_of(stream: Stream, trout: Int) -> Setting? {
  stream.habitat.setting_of(try stream.habitat.home_of(trout)?.at)
}

test "a large trout finds the boot and takes it, and the loser displaces a smaller one in turn" {
  var stream = stocked([44, 34, 56])
  expect setting_of(stream, 2) == :by_bank
  stream.run_for(45)
  expect stream.habitat.tenancy.holder(stream.habitat.lies[0].id) == 2
  expect stream.traces.news.has(:ousted(2, 0, :behind_boot))
  expect stream.traces.news.has(:ousted(0, 1, :behind_boot))
}

test "a slightly smaller trout comes to look, and yields" {
  var stream = stocked([50, 50, 48])
  stream.run_for(60)
  expect stream.traces.news.has(:yielded(2, 0, :behind_boot))
  expect not stream.traces.news.any(news => news is :ousted(_, _, :behind_boot))
}

test "when the boot is carried off, its trout finds it again" {
  var stream = stocked([56])
  stream.habitat.move_obstacle(0, vec2(480, -40))
  stream.run_for(15)
  expect setting_of(stream, 0) == :behind_boot and stream.trout[0].at().x > 480
}

test "a newcomer that's held up by dams doesn't win a lie that it hasn't reached" {
  dams = List.filled_by(14, id => Obstacle {
    id,
    kind: :boot,
    at: vec2(150 + F32(id / 5) * 220, F32(id % 5 - 2) * 70),
    radius: obstacles.boot_radius,
  })

  var habitat = Habitat(dams)
  var ledger = Ledger()
  var rod = Rod()
  var traces = Traces {}
  var rng = random.new(1)
  lie = copy habitat.lies.first_where(lie => lie.at == vec2(750, 72)) else panic("no lie")
  var school = [Trout(0, 30, lie.at), Trout(1, 50, vec2(-130, 60))]
  _ = habitat.tenancy.contest(0, lie.id, _ => 30)
  school[0].next_trip = 1000
  school[1].activity = :visiting(Visit { lie: lie.id })
  while school[1].activity is :visiting(_) {
    school[1].step(habitat, :olive, edit ledger, edit rod, edit traces, edit rng, 1.0 / 60.0)
    negotiate(edit school, edit habitat, edit traces, edit rng)
  }

  expect (school[1].at() - lie.at).length() > 100
  expect habitat.tenancy.holder(lie.id) == 0
}
