// The sheet, with the pecking order and the accounts.
import test_tabs { BrowserTab, css, wait }
import ../page/words
import ../stream/stream { Stream }
import ./visitor { figure_for, open_page }

with test_tabs

test "the pecking order has the largest first, and a name follows its trout" {
  set_time_limit(4m)
  tab = open_page()
  tab.click("Pecking order")
  school = Stream.opening().trout.sorted_by(trout => -trout.length)
  expect tab.texts(css("td:nth-child(1)")) == school.map(trout => words.name_of(trout.id))
  expect tab.texts(css("td:nth-child(2)")) == school.map(trout => "{trout.length}")
  expect tab.texts(css("td:nth-child(3)"))[..3]
    == ["behind the boot", "behind the boot", "behind a stone"]
  tab.click("Follow Duchess")
  expect tab.texts(css(".portrait h2")) == ["Duchess, {school[1].length} cm"]
  expect tab.count(css(".records")) == 0
}

test "on a touch phone, the pecking order's four columns fit, with each dot beside its name" {
  set_time_limit(4m)
  tab = open_page(device: :finger)
  tab.tap("Pecking order")
  for (width, height) in [(390, 844), (360, 740), (320, 568), (541, 844), (844, 390)] {
    tab.resize(width, height)
    wait(1s)
    expect tab.texts(css(".pecking th")) == ["Trout", "cm", "Lie", "Energy"]
    expect not tab.overflows_horizontally(css(".pecking"))
    expect tab.bounding_boxes(css(".pecking :is(td, th)"))
      .all(cell => cell.x + cell.width <= F64(width))

    // A name that had dropped to a second line would leave its dot above the middle.
    (names, dots) =
      (tab.bounding_boxes(css(".pecking .link")), tab.bounding_boxes(css(".pecking .dot")))
    expect names.size == 10
    for k, name in names {
      expect (dots[k].y + dots[k].height / 2.0).is_near(name.y + name.height / 2.0, 3.0)
    }
  }
}

test "the accounts show the ledger's figures, and both sides agree" {
  set_time_limit(4m)
  tab = open_page()
  tab.click("Pecking order")
  ledger = Stream.opening().ledger
  total = ledger.drift.arrived + ledger.brought
  figures = [
    total, ledger.drift.arrived, 16_240, total, ledger.drift.adrift(), ledger.drift.washed_away,
    ledger.in_trout(), ledger.swimming, ledger.darting, ledger.growing, 0, 0, 0,
  ]
  expect tab.texts(css(".accounts dd")) == figures.map(units => units.with_commas())
}

fn totals_on(tab: BrowserTab) -> List<Int> {
  ["Energy that came in", "Where it is now", "Still adrift"].map(label => figure_for(tab, label))
}

// Three of the handful land on open water, and each is worth 260.
test "the sheet opens with nothing landed, and its accounts gain the flies that F throws in" {
  set_time_limit(4m)
  tab = open_page()
  tab.click("Pecking order")
  expect tab.is_visible("No trout has been landed yet.")
  expect totals_on(tab) == [45_040, 45_040, 2460]
  tab.click("Close")
  tab.press("f")
  wait(300ms)
  tab.click("Pecking order")
  expect totals_on(tab) == [45_820, 45_820, 3240]
}
