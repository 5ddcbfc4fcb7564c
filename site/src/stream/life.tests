import shading { Vec2 }
import ./trout { Activity }

// A resting trout after one review, and the energy that it has left.
fn matured(length: Length, reserve: Size) -> (Length, Activity, Int) {
  var trout = Trout(0, length, Vec2.zero()), ledger = Ledger()
  var habitat = Habitat([]), traces = Traces {}
  ledger.admit(0, reserve)
  mature(edit trout, edit habitat, edit ledger, edit traces)
  (trout.length, trout.activity, ledger.reserve(0))
}

test "a trout grows a centimeter for 900, once it has more than 55 for each that it has" {
  expect matured(30, 1650) is (30, :resting, 1650)
  expect matured(30, 1651) is (31, :resting, 751)
  expect matured(59, 9000) is (60, :leaving(:spawning), 8100)
}

test "a full-grown trout saves up to spawn, and a single unit keeps any trout from starving" {
  expect matured(60, 6600) is (60, :resting, 6600)
  expect matured(60, 6601) is (60, :leaving(:spawning), 6601)
  expect matured(40, 1) is (40, :resting, 1)
  expect matured(40, 0) is (40, :leaving(:hungry), 0)
}
