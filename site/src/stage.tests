import test_tabs { BrowserTab, css, wait }

import ./camera { Camera }
import ./helpers { color_at, drag_along, hold_along, open_with, paper, pink, saved_scene }

with test_tabs

test "a line can be drawn inside an echo with only the keyboard" {
  tab = open_with([Camera { x: -200.0 }])
  for key in ["tab", "right", "space", "right", "right", "space", "right", "right"] {
    tab.press(key)
  }

  wait(300ms)
  expect [0.0, 20.0, 45.0, 440.0].map(x => color_at(tab, x, 0.0)) == [paper, pink, paper, pink]
}

// What a person would see: the hint, the way back, the cameras and the ends of the marks.
fn outcome(tab: BrowserTab) -> List<Text> {
  ends =
    saved_scene(tab).marks.flat_map(mark => [mark.points[0], mark.points[mark.points.size - 1]])
  tab.texts(css("#hint, .rig .reading"))
    + ["{tab.count(css(".way-back circle"))} rings"]
    + ends.map(end => "{end.x.round().to_int_clamped()},{end.y.round().to_int_clamped()}")
}

test "the keys do and show what the mouse does, with each tool and on each part of a camera" {
  set_time_limit(3m)
  tab = open_with([Camera { x: 35.0, y: 30.0, scale: 0.1 }])
  tab.set_frame_rate(2)
  var wrong = List<Text>()
  for tool in ["d", "a"] {
    for (part, steps) in [("outside", -5), ("edge", -1), ("body", 1), ("pin", 4)] {
      tab.press(tool)
      x = 10.0 * F64(steps)
      drag_along(tab, [(x, 10.0), (x, 0.0), (x + 1.0, 0.0)])
      by_mouse = outcome(tab)
      tab.press("ctrl+z")
      tab.hover("Replay")

      tab.press_in("Pause", "shift+tab")
      (there, back) = if steps < 0 { ("left", "right") } else { ("right", "left") }
      for _ in 0..steps.abs() { tab.press(there) }
      for key in ["down", "space", "up", "shift+right", "enter"] { tab.press(key) }
      if outcome(tab) != by_mouse { wrong.push("{tool} {part}") }
      for key in ["ctrl+z", "shift+left"] + List.filled(steps.abs(), back) { tab.press(key) }
    }
  }

  expect wrong == []
}

test "a line that the keys began is kept when the focus leaves, or the mouse takes over" {
  tab = open_with([])
  for key in ["tab", "space", "right", "tab"] { tab.press(key) }
  expect saved_scene(tab).marks.size == 1 and tab.count(css(".crosshair")) == 0
  for key in ["shift+tab", "space", "down"] { tab.press(key) }
  expect tab.attribute(css(".crosshair"), "transform") == "translate(10.0,10.0) scale(1)"
  drag_along(tab, [(300.0, 0.0)])
  expect saved_scene(tab).marks.map(mark => mark.points.size) == [2, 2, 1]
}

test "stray keys neither bend the mouse's stroke nor draw where there's no crosshair" {
  tab = open_with([])
  hold_along(tab, [(300.0, 0.0)])
  for key in ["right", "space"] { tab.press(key) }
  tab.pointer_up()
  for key in ["space", "tab"] { tab.press(key) }
  expect saved_scene(tab).marks.map(mark => mark.points.size) == [1]
}

test "the crosshair stops at the page's edge" {
  tab = open_with([Camera {}])
  tab.set_frame_rate(2)
  for key in ["tab"] + List.filled(51, "up") { tab.press(key) }
  expect tab.attribute(css(".crosshair"), "transform") == "translate(0.0,-500.0) scale(1)"
}
