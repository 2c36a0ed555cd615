import test_tabs { css, role, wait }

import ./camera { Camera }
import ./helpers {
  color_at, drag_along, fingerprint, gold, gold_dot, open_settled, open_with, paper, saved_scene,
  status,
}

with test_tabs

test "the keys pause, replay, step, undo and redo" {
  tab = open_with([Camera { scale: 0.5 }])
  drag_along(tab, [(400.0, 0.0)])
  for key in ["p", "r", "s", "s"] { tab.press(key) }
  wait(300ms)
  expect tab.texts(css("#generation")) == ["Paused at generation 2"]
  tab.press("ctrl+z")
  expect saved_scene(tab).marks.size == 0
  tab.press("ctrl+shift+z")
  expect saved_scene(tab).marks.size == 1
}

test "a dialog lists the shortcuts" {
  tab = open_with([])
  tab.click("Keyboard shortcuts")
  expect tab.has_text(role(:dialog), "Step one generation")
  expect ["Erase a stroke", "Recolor a stroke"].all(label => tab.has_text(role(:dialog), label))
  tab.press("escape")
  expect tab.count(role(:dialog)) == 0
}

test "S does nothing on a settled page, and otherwise pauses after one more generation" {
  set_time_limit(2m)
  tab = open_settled([Camera {}], [gold_dot(400.0, 0.0)])
  settled = fingerprint(tab)
  tab.click("Draw")
  tab.press("s")
  wait(100ms)
  expect status(tab) == "Settled at generation 11" and tab.is_visible("Pause")
  expect fingerprint(tab) == settled
  tab.type("Pace", "1")
  tab.click("Replay")
  tab.press("s")
  wait(3s)
  expect status(tab) == "Paused at generation 1"
  expect color_at(tab, 200.0, 0.0) == gold and color_at(tab, 100.0, 0.0) == paper
}
