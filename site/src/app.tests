// The page as a whole. The tests of each of its parts are in page_tests/.
import shading { vec2 }
import test_tabs { open_tab, wait }
import ./page_tests/pixels { color_around, is_leather, redraw }
import ./page_tests/visitor { drag, open_page }

with test_tabs

test "a browser with no GPU is told what's missing" {
  set_time_limit(4m)
  tab = open_tab("/")
  expect tab.is_visible("This page needs WebGPU.")
}

test "the stream is drawn again as it was, after the GPU is lost" {
  set_time_limit(20m)
  tab = open_page(has_gpu: true)
  drag(tab, vec2(230, 14), vec2(130, 60))
  tab.lose_gpu(missing_for: 1s)
  wait(2s)
  redraw(tab)
  expect is_leather(color_around(tab, vec2(130, 60), 3))
}

test "the stream is drawn again if the GPU goes and comes back while the tab is hidden" {
  set_time_limit(20m)
  tab = open_page(has_gpu: true)
  tab.hide()
  tab.lose_gpu(missing_for: 1s)
  wait(5s)
  tab.show()
  redraw(tab)
  expect is_leather(color_around(tab, vec2(230, 14), 3))
}
