import test_tabs { wait }

import ./camera { Camera }
import ./helpers { color_at, drag_along, open_with, paper, pink, saved_scene }

with test_tabs

test "Clear removes the marks, leaves the cameras, and can be undone" {
  tab = open_with([Camera {}])
  drag_along(tab, [(400.0, 0.0)])
  tab.click("Clear the marks")
  wait(40ms)
  expect color_at(tab, 400.0, 0.0) == paper and saved_scene(tab).rig.mounts.size == 1
  expect tab.is_disabled("Clear the marks")
  tab.click("Undo")
  wait(40ms)
  expect color_at(tab, 400.0, 0.0) == pink
}

test "the border is echoed while it's switched on" {
  tab = open_with([Camera { scale: 0.8 }])
  tab.click("Border round the page")
  wait(60ms)
  expect color_at(tab, 398.5, 0.0) != paper
  tab.click("Border round the page")
  wait(60ms)
  expect color_at(tab, 398.5, 0.0) == paper
}
