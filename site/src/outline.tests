import test_tabs { BrowserTab, becomes_true, css, wait }

import ./camera { Camera }
import ./helpers { dot, drag_along, fingerprint, gold_dot, hint, open_with, point_at, settle }

with test_tabs

// The box round the middles of an outline's lines, to the nearest ten units.
fn outlined(tab: BrowserTab, name: Str) -> Text {
  lines = css(".outline.{name} .ring")
  if tab.count(lines) == 0 { return "nothing" }
  (box, stage) = (tab.bounding_box(lines), tab.bounding_box(css(".stage")))
  edges = [
    box.x - stage.x,
    box.y - stage.y,
    box.x + box.width - stage.x,
    box.y + box.height - stage.y,
  ]
  edges.map(edge => "{(edge * 100.0 / stage.width - 50.0).round().to_int_clamped() * 10}").join(" ")
}

test "pointing outlines all of a stroke's originals, and the echo under the pointer" {
  camera = Camera { x: 100.0, y: 50.0, tilt: 90.0, is_mirrored: true }
  line = Mark {
    ink: :gold,
    width: 8.0,
    points: [point(400.0, 100.0), point(400.0, 300.0)],
    stroke: 1,
  }

  tab = open_with([camera], marks: [
    line,
    Mark { ..gold_dot(300.0, -400.0), stroke: 1 },
    dot(:pink, -400.0, 0.0),
  ])
  tab.press("e")
  wait(200ms)
  point_at(tab, 0.0, -150.0)
  expect outlined(tab, "originals") == "300 -400 400 300"
    and outlined(tab, "echo") == "-50 -150 300 -100"
  point_at(tab, -400.0, 0.0)
  expect outlined(tab, "originals") == "-400 0 -400 0" and outlined(tab, "echo") == "nothing"
  expect hint(tab).ends_with("You're on its original.")
  tab.press("d")
  expect outlined(tab, "originals") == "nothing"
}

test "a stand-in is outlined where it's shown, with its original" {
  tab = open_with([Camera {}])
  tab.click("Pause")
  drag_along(tab, [(100.0, 0.0), (100.0, 50.0)])
  drag_along(tab, [(-100.0, 0.0)])
  tab.press("e")
  point_at(tab, 100.0, 20.0)
  expect outlined(tab, "originals") == "400 0 400 200" and outlined(tab, "echo") == "100 0 100 50"
}

test "the outline is neither echoed nor in a picture that's saved by keyboard" {
  set_time_limit(2m)
  tab = open_with([Camera {}], marks: [gold_dot(400.0, 0.0)])
  tab.type("Pace", "60")
  settle(tab)
  _ = fingerprint(tab)
  tab.click("Erase")
  point_at(tab, 100.0, 0.0)
  tab.press("r")
  settle(tab)
  tab.press_in("Save a picture", "enter")
  expect becomes_true(1s, () => tab.downloads().size == 2)
  expect outlined(tab, "echo") == "100 0 100 0"
    and tab.downloads()[1].body == tab.downloads()[0].body
}

test "an echo's outline goes when its camera does, and is back after Undo" {
  tab = open_with([Camera { x: -250.0 }], marks: [gold_dot(400.0, 0.0)])
  tab.press("e")
  wait(200ms)
  point_at(tab, -50.0, 0.0)
  tab.press_in("Remove", "enter")
  expect outlined(tab, "echo") == "nothing"
  tab.press("ctrl+z")
  wait(100ms)
  expect outlined(tab, "echo") == "-50 0 -50 0"
}
