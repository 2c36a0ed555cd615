import test_tabs { wait }

import ./camera { Camera }
import ./helpers { color_at, drag_along, hold_along, open_with, paper, pink, point_at, saved_scene }

with test_tabs

test "Undo takes back a whole stroke with its echoes, and Redo brings it back" {
  tab = open_with([Camera { scale: 0.5 }])
  drag_along(tab, [(400.0, 100.0), (300.0, 100.0), (200.0, 100.0)])
  wait(200ms)
  tab.click("Undo")
  wait(40ms)
  expect color_at(tab, 350.0, 100.0) == paper and color_at(tab, 175.0, 50.0) == paper
  expect tab.is_disabled("Undo") and saved_scene(tab).marks == []
  tab.click("Redo")
  wait(40ms)
  expect color_at(tab, 350.0, 100.0) == pink and color_at(tab, 175.0, 50.0) == pink
  expect tab.is_disabled("Redo") and saved_scene(tab).marks.size == 2
}

test "Undo in the middle of a stroke takes back that stroke, and ends it" {
  tab = open_with([])
  drag_along(tab, [(0.0, 0.0)])
  hold_along(tab, [(0.0, 100.0), (100.0, 100.0)])
  tab.press_in("Undo", "enter")
  point_at(tab, 200.0, 100.0)
  tab.pointer_up()
  wait(40ms)
  expect color_at(tab, 50.0, 100.0) == paper and color_at(tab, 150.0, 100.0) == paper
  expect color_at(tab, 0.0, 0.0) == pink
}

test "drawing and Undo go on working when nothing more can be saved" {
  tab = open_with([])
  tab.set_storage_full(true)
  drag_along(tab, [(0.0, 0.0)])
  drag_along(tab, [(100.0, 0.0)])
  tab.press("ctrl+z")
  wait(40ms)
  expect color_at(tab, 0.0, 0.0) == pink and color_at(tab, 100.0, 0.0) == paper
}

test "Undo takes back the last 100 changes, and no more" {
  set_time_limit(3m)
  tab = open_with([Camera {}])
  tab.focus("Mirror")
  for _ in 0..101 { tab.press("enter") }
  for _ in 0..99 { tab.press("ctrl+z") }
  expect tab.is_enabled("Undo")
  tab.press("ctrl+z")
  expect tab.is_disabled("Undo") and saved_scene(tab).rig.mounts[0].camera.is_mirrored
}
