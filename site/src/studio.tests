import test_tabs { css, wait }

import ./camera { Camera }
import ./helpers { color_at, drag_along, open_with, paper, pink, saved_scene }

with test_tabs

test "Clear removes the marks, leaves the cameras, and can be undone" {
  tab = open_with([Camera {}])
  drag_along(tab, [(400.0, 0.0)])
  tab.click("Clear the marks")
  wait(40ms)
  expect color_at(tab, 400.0, 0.0) == paper and saved_scene(tab).rig.mounts.size == 1
  expect tab.is_disabled("Clear the marks")
  tab.click("Undo")
  wait(40ms)
  expect color_at(tab, 400.0, 0.0) == pink
}

test "the border is echoed while it's switched on" {
  tab = open_with([Camera { scale: 0.8 }])
  tab.click("Border round the page")
  wait(60ms)
  expect color_at(tab, 398.5, 0.0) != paper
  tab.click("Border round the page")
  wait(60ms)
  expect color_at(tab, 398.5, 0.0) == paper
}

test "moving a camera's slider ends a stroke that a finger is drawing" {
  (tab, stage) = (open_with([Camera { scale: 0.1 }]), css(".stage"))
  tab.finger_down(stage, 100.0, 100.0)
  tab.point_at("Tilt", 20.0, 8.0)
  tab.pointer_down()
  tab.finger_move(stage, 200.0, 100.0)
  tab.finger_up()
  tab.pointer_up()
  expect tab.value("Tilt") != "0"
  expect saved_scene(tab).marks.map(mark => mark.points.size) == [1]
}
