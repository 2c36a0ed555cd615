// Recolor, as a person uses it. It finds its stroke as Erase does, so most of that is tested there.
import json
import test_tabs { css, wait }

import ./camera { Camera }
import ./helpers {
  color_at, dot, drag_along, fingerprint, gold, gold_dot, hint, inks, open_settled, open_with,
  paper, pink, point_at, saved_scene, settle,
}
import ./presets { Preset }

with test_tabs

const green = "#4cf09a"

test "a stroke takes the ink and keeps its place behind, and a second click is no step" {
  set_time_limit(2m)
  tab = open_settled([Camera {}], [gold_dot(400.0, 0.0), dot(:pink, 440.0, 0.0)])
  for button in ["Recolor", "Green ink"] { tab.click(button) }
  point_at(tab, 185.0, 0.0)
  expect hint(tab) == "Press and let go to make this stroke green. You're on an echo: generation 1."
  drag_along(tab, [(185.0, 0.0)])
  settle(tab)
  expect [370.0, 185.0, 420.0, 210.0].map(x => color_at(tab, x, 0.0)) == [green, green, pink, pink]
  expect hint(tab) == "This stroke is already green. You're on an echo: generation 1."
  drag_along(tab, [(185.0, 0.0)])
  expect tab.texts(css("#generation")) == ["Settled at generation 11"]
  tab.click("Undo")
  settle(tab)
  expect color_at(tab, 185.0, 0.0) == gold and tab.is_disabled("Undo")
}

test "through shifting cameras, a recolored stroke is in every pixel as if drawn in its new ink" {
  set_time_limit(3m)
  tab = open_settled([Camera { shift: :tint(:blue) }, Camera { x: 20.0, shift: :rainbow }], [])
  blank = json.encode(saved_scene(tab))
  var pictures = List<Text>()
  for ink in ["Green ink", "Gold ink"] {
    tab.store(:local, "scene", blank)
    tab.click(ink)
    drag_along(tab, [(400.0, 0.0), (60.0, 30.0)])
    tab.click("Pink ink")
    drag_along(tab, [(350.0, -50.0), (350.0, 50.0)])
    if ink == "Gold ink" {
      tab.press("c")
      tab.click("Green ink")
      drag_along(tab, [(400.0, 0.0)])
    }

    settle(tab)
    pictures.push(fingerprint(tab))
  }

  expect pictures[0] == pictures[1]
}

test "on a paused page, a stroke keeps its stand-in and its age in the new ink, and after Undo" {
  tab = open_with([Camera {}])
  for button in ["Pause", "Bold"] { tab.click(button) }
  drag_along(tab, [(0.0, 100.0)])
  for button in ["Step", "Recolor", "Green ink"] { tab.click(button) }
  drag_along(tab, [(0.0, 100.0)])
  for ink in [green, pink] {
    wait(100ms)
    expect [400.0, 200.0, 100.0, 50.0].map(y => color_at(tab, 0.0, y)) == [ink, ink, ink, paper]
    tab.click("Undo")
  }
}

test "a starting scene with a shape recolored is one's own, and only joins the row when it's replaced" {
  scene = Preset.tree.scene()
  tab = open_with(scene.rig.mounts.map(mount => mount.camera), marks: scene.marks)
  tab.set_frame_rate(2)
  tab.press("c")
  drag_along(tab, [(5.0, 440.0)])
  expect inks(tab) == "pink"
  expect tab.count(css(".recent li")) == 0
  tab.click("Blank")
  expect tab.count(css(".recent li")) == 1
}

test "choosing an ink stays in Recolor, but goes from Erase to Draw" {
  tab = open_with([])
  for (tool, next) in [("Recolor", "Recolor"), ("Erase", "Draw")] {
    for button in [tool, "Blue ink"] { tab.click(button) }
    expect tab.attribute(next, "aria-pressed") == "true"
  }
}
