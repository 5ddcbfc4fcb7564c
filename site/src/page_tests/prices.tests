// The price tags, which say what each lie is worth.
import shading { vec2 }
import test_tabs { css, wait }
import ../picture/viewport { Viewport }
import ../stream/obstacles
import ../stream/stream { Stream }
import ./visitor { drag, open_page, pixel_of }

with test_tabs

test "price tags stand over the lies, and a spate makes the banks worthless" {
  set_time_limit(4m)
  tab = open_page()
  tab.click("What each lie is worth")
  wait(300ms)
  found = Stream.opening().habitat.lies
  expect tab.count(css(".prices li")) == found.size
  expect tab.count(css(".prices .vacant")) == found.size - 10
  expect tab.texts(css(".prices li"))[0]
    == "+{(found[0].food - 4 - found[0].speed.powi(2) / 62).to_fixed(0)}"
  tag = tab.bounding_boxes(css(".prices li"))[0]
  (x, y) = pixel_of(tab, found[0].at)
  expect (tag.x + tag.width / 2.0 - x).abs() < 1.0 and 0.0 < y - tag.y < 40.0

  tab.type("River", "150")
  tab.click("Play")
  wait(600ms)
  expect tab.count(css(".prices li")) < found.size - 5
}

test "the price tags follow the boot while the stream is paused" {
  set_time_limit(4m)
  tab = open_page()
  tab.click("What each lie is worth")
  drag(tab, vec2(235, 8), vec2(235, 240))
  bare = Stream(obstacles.opening()[1..]).habitat.lies
  expect tab.bounding_boxes(css(".prices li")).map(tag => (tag.x + tag.width / 2.0).round())
    == bare.map(lie => F64(lie.at.x))
}

test "a very wide window still shows the lies by both banks" {
  set_time_limit(4m)
  tab = open_page(size: (1280, 340))
  tab.click("What each lie is worth")
  wait(300ms)

  // A tag stands half its height above its lie.
  lies = tab.bounding_boxes(css(".prices li")).map(tag => tag.y + tag.height * 1.5)
  expect lies.size > 15 and lies.all(y => 0.0 < y < 340.0)
}

test "a window of any shape shows the whole stream, with each price at its lie" {
  set_time_limit(4m)
  (tab, best) = (open_page(), Stream.opening().habitat.lies[0].at)
  tab.click("What each lie is worth")
  sides = [280, 390, 700, 900, 1600, 3800]
  for width in sides {
    for height in sides {
      tab.resize(width, height)
      wait(300ms)
      box = tab.bounding_box(css("canvas"))
      expect box.x >= 0.0 and box.x + box.width <= F64(width)
      expect box.y >= 0.0 and box.y + box.height <= F64(height)
      viewport = Viewport(F32(box.width), F32(box.height))
      expect viewport.camera.size.x >= 800 and viewport.camera.size.y > 389

      (tag, place) = (tab.bounding_boxes(css(".prices li"))[0], viewport.in_window(best))
      expect (tag.x + tag.width / 2.0).is_near(box.x + F64(place.x) * box.width, 1.5)
      expect (tag.y + tag.height * 1.5).is_near(box.y + F64(place.y) * box.height, 1.5)
    }
  }
}
