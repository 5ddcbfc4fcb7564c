// The dialog that explains the stream.
import test_tabs { css, open_tab, wait }
import ./visitor { open_page }

with test_tabs

test "the help opens and closes" {
  set_time_limit(4m)
  tab = open_tab("/")
  expect tab.texts(css("h1")) == ["Behind the Old Boot"]
  tab.click("Help")
  expect tab.is_visible("Throw in a boot") and tab.has_text(css(".help"), "To fish, choose Rod")
  expect tab.has_text(css(".help"), "A released trout goes back to the lie that it was caught from")
  tab.click("Back to the water")
  expect not tab.is_visible("Throw in a boot")
}

test "the help opens at its top, though it's longer than a phone's screen" {
  set_time_limit(4m)
  tab = open_page(device: :finger)
  tab.tap("Help")
  wait(500ms)
  expect tab.bounding_box(css(".help h2")).y > 0.0
}
