import shading { vec2 }
import ./habitat { Setting }
import ./obstacles
import ./stream { Stream }

fn setting_of(stream: Stream, trout: Int) -> Setting? {
  stream.habitat.setting_of(try stream.habitat.home_of(trout)?.at)
}

test "a large trout finds the boot and takes it, and the loser displaces a smaller one in turn" {
  var stream = Stream([obstacles.opening()[0]])
  stream.stock([44, 34, 56])
  expect setting_of(stream, 2) == :by_bank
  stream.run_for(45)
  expect stream.habitat.tenancy.holder(stream.habitat.lies[0].id) == 2
  expect stream.traces.news.has(:ousted(2, 0, :behind_boot))
  expect stream.traces.news.has(:ousted(0, 1, :behind_boot))
}

test "a slightly smaller trout comes to look, and yields" {
  var stream = Stream([obstacles.opening()[0]])
  stream.stock([50, 50, 48])
  stream.run_for(60)
  expect stream.traces.news.has(:yielded(2, 0, :behind_boot))
  expect not stream.traces.news.any(news => news is :ousted(_, _, :behind_boot))
}

test "when the boot is carried off, its trout finds it again" {
  var stream = Stream([obstacles.opening()[0]])
  stream.stock([56])
  stream.habitat.move_obstacle(0, vec2(480, -40))
  stream.run_for(15)
  expect setting_of(stream, 0) == :behind_boot and stream.trout[0].at().x > 480
}
