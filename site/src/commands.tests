import test_tabs { css, role, wait }

import ./camera { Camera }
import ./helpers { color_at, drag_along, hold_along, open_with, paper, pink, point_at, saved_scene }

with test_tabs

test "Escape takes back the stroke or the drag that's under way" {
  tab = open_with([Camera { scale: 0.5 }])
  tab.press(each("d", "a"))
  hold_along(tab, [(100.0, 100.0), (200.0, 100.0)])
  tab.press("escape")
  point_at(tab, 300.0, 100.0)
  tab.pointer_up()
  wait(40ms)
  expect color_at(tab, 150.0, 100.0) == paper and color_at(tab, 280.0, 100.0) == paper
  expect tab.value("Across") == "0" and tab.is_disabled("Undo")
}

test "a replay or a change of tool in the middle of a stroke keeps what was drawn" {
  tab = open_with([])
  hold_along(tab, [(100.0, 100.0), (200.0, 100.0)])
  tab.press(each("r", "a"))
  tab.pointer_up()
  wait(40ms)
  expect color_at(tab, 150.0, 100.0) == pink and saved_scene(tab).marks.size == 1
}

test "the keys pause, replay, step, undo and redo" {
  tab = open_with([Camera { scale: 0.5 }])
  drag_along(tab, [(400.0, 0.0)])
  for key in ["p", "r", "s", "s"] { tab.press(key) }
  wait(300ms)
  expect tab.texts(css("#generation")) == ["Paused at generation 2"]
  tab.press("ctrl+z")
  expect saved_scene(tab).marks.size == 0
  tab.press("ctrl+shift+z")
  expect saved_scene(tab).marks.size == 1
}

test "a dialog lists the shortcuts" {
  tab = open_with([])
  tab.click("Keyboard shortcuts")
  expect tab.has_text(role(:dialog), "Step one generation")
  expect ["Erase a stroke", "Recolor a stroke"].all(label => tab.has_text(role(:dialog), label))
  tab.press("escape")
  expect tab.count(role(:dialog)) == 0
}
