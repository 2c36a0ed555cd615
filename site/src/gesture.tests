import test_tabs { css, wait }

import ./helpers { color_at, hint, hold_along, open_with, paper, pink, point_at, saved_scene }

with test_tabs

test "moving a camera's slider ends a stroke that a finger is drawing" {
  (tab, stage) = (open_with([Camera { scale: 0.1 }]), css(".stage"))
  tab.finger_down(stage, 100.0, 100.0)
  tab.point_at("Tilt", 20.0, 8.0)
  tab.pointer_down()
  tab.finger_move(stage, 200.0, 100.0)
  tab.finger_up()
  tab.pointer_up()
  expect tab.value("Tilt") != "0"
  expect saved_scene(tab).marks.map(mark => mark.points.size) == [1]
}

test "Escape takes back the stroke or the drag that's under way" {
  tab = open_with([Camera { scale: 0.5 }])
  tab.press(each("d", "a"))
  hold_along(tab, [(100.0, 100.0), (200.0, 100.0)])
  tab.press("escape")
  point_at(tab, 300.0, 100.0)
  tab.pointer_up()
  wait(40ms)
  expect color_at(tab, 150.0, 100.0) == paper and color_at(tab, 280.0, 100.0) == paper
  expect tab.value("Across") == "0" and tab.is_disabled("Undo")
}

test "Escape puts back a camera whose edge is being dragged, and leaves no step to undo" {
  tab = open_with([Camera {}])
  tab.click("Aim")
  point_at(tab, 150.0, 100.0)
  expect hint(tab) == "Drag to move camera 1."
  point_at(tab, 250.0, 0.0)
  expect hint(tab) == "Drag to resize and tilt camera 1."
  hold_along(tab, [(250.0, 0.0), (0.0, 400.0)])
  expect tab.texts(css(".rig .reading"))[..2] == ["80%", "90°"]
  tab.press("escape")
  tab.pointer_up()
  expect tab.texts(css(".rig .reading"))[..2] == ["50%", "0°"] and tab.is_disabled("Undo")
}

test "a replay or a change of tool in the middle of a stroke keeps what was drawn" {
  tab = open_with([])
  hold_along(tab, [(100.0, 100.0), (200.0, 100.0)])
  tab.press(each("r", "a"))
  tab.pointer_up()
  wait(40ms)
  expect color_at(tab, 150.0, 100.0) == pink and saved_scene(tab).marks.size == 1
}
