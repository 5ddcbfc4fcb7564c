// The page as a whole. The tests of each of its parts are in page_tests/.
import shading { vec2 }
import test_tabs { css, open_tab, wait }
import ./page_tests/angler { get_a_take, land }
import ./page_tests/pixels { color_around, is_leather, redraw }
import ./page_tests/visitor { drag, open_page, touch }

with test_tabs

// It's made at once, in the morning, and by someone who first watches until the afternoon.
test "the first visit in README.md goes as it says" {
  set_time_limit(10m)
  (watching, length, hatching) = each((0s, 56, "Olive"), (40s, 57, "Mayfly"))
  tab = open_page(size: (1280, 720))
  tab.click("Play")
  wait(watching)
  drag(tab, vec2(235, 8), vec2(175, 8))
  wait(10s)

  // A touch misses if Bramble is out on a dart.
  for _ in 0..10 {
    if tab.count(css(".portrait")) == 0 { touch(tab, vec2(270, 8)) }
    wait(500ms)
  }

  expect tab.texts(css(".portrait h2")) == ["Bramble, {length} cm"]
  expect tab.texts(css(".legend li")) == ["worth it", "too dear", "too far"]

  tab.click("Rod")
  expect tab.attribute(css(".patterns button:has(small)"), "aria-label") == hatching
  tab.click(hatching)
  beside_boot = vec2(165, 60)
  get_a_take(tab, :mouse, at: beside_boot)
  touch(tab, beside_boot)
  land(tab, :mouse)
  tab.click("Release")
  wait(300ms)
  tab.click("Pecking order")
  landed = tab.texts(css(".catches td"))
  expect landed.size == 5 and landed[2] == hatching.lower_ascii() and landed[4] == "released"
}

test "a browser with no GPU is told what's missing" {
  set_time_limit(4m)
  tab = open_tab("/")
  expect tab.is_visible("This page needs WebGPU.")
}

test "the stream is drawn again as it was, after the GPU is lost" {
  set_time_limit(20m)
  tab = open_page(has_gpu: true)
  drag(tab, vec2(230, 14), vec2(130, 60))
  tab.lose_gpu(missing_for: 1s)
  wait(2s)
  redraw(tab)
  expect is_leather(color_around(tab, vec2(130, 60), 3))
}

test "the stream is drawn again if the GPU goes and comes back while the tab is hidden" {
  set_time_limit(20m)
  tab = open_page(has_gpu: true)
  tab.hide()
  tab.lose_gpu(missing_for: 1s)
  wait(5s)
  tab.show()
  redraw(tab)
  expect is_leather(color_around(tab, vec2(230, 14), 3))
}
