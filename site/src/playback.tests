import test_tabs { wait }

import ./camera { Camera }
import ./helpers {
  color_at, drag_along, fingerprint, gold, gold_dot, hold_along, is_as_replayed, open_with, paper,
  pink, point_at, settle, status,
}

with test_tabs

// Their echoes pile up at the middle, and turn color there for as long as generations pass.
const overlapping = [Camera {}, Camera { x: 20.0, shift: :rainbow, amount: 60 }]

test "Tree settles as a replay does, after a camera is tilted" {
  set_time_limit(3m)
  tab = open_with([])
  tab.type("Pace", "60")
  tab.click("Tree")
  settle(tab)
  upright = fingerprint(tab)
  tab.type("Tilt", "-30")
  settle(tab)
  expect status(tab) == "Settled at generation 23" and fingerprint(tab) != upright
  expect is_as_replayed(tab)
}

test "a rainbow that overlaps another camera settles as a replay does" {
  set_time_limit(3m)
  cameras = [
    Camera { x: -90.0, scale: 0.8, tilt: 20.0 },
    Camera { x: 120.0, scale: 0.7, tilt: -50.0, shift: :rainbow },
  ]
  tab = open_with(cameras, marks: [gold_dot(400.0, 0.0)])
  tab.type("Pace", "60")
  settle(tab)
  tab.type("Tilt", "100")
  settle(tab)
  expect is_as_replayed(tab)
}

test "after a stroke, and after each other kind of change, the page settles as a replay does" {
  set_time_limit(5m)
  tab = open_with(overlapping, marks: [gold_dot(0.0, 0.0)])
  tab.type("Pace", "60")
  tab.click("Border round the page")
  settle(tab)
  drag_along(tab, [(400.0, 0.0), (300.0, 90.0), (100.0, 60.0)])
  settle(tab)
  expect is_as_replayed(tab)
  for button in ["Put on top", "Toward blue", "Add a camera", "Remove", "Undo", "Clear the marks"] {
    tab.click(button)
    settle(tab)
    expect (button, is_as_replayed(tab)) == (button, true)
  }
}

test "a stroke that's held until the page settles keeps its echoes" {
  tab = open_with([Camera {}])
  tab.type("Pace", "60")
  hold_along(tab, [(200.0, -50.0), (200.0, 50.0)])
  settle(tab)
  expect [400.0, 200.0, 100.0].map(x => color_at(tab, x, 0.0)) == [pink, pink, pink]
}

test "the echoes stay on the page while they're redrawn" {
  tab = open_with([Camera {}], marks: [gold_dot(400.0, 0.0)])
  tab.click("Toward pink")
  tab.type("Amount", "100")
  wait(230ms)
  expect status(tab) == "Redrawing the echoes…" and tab.is_disabled("Step")
  expect color_at(tab, 25.0, 0.0) == pink
}

test "on a paused page, Undo and Redo change only their own mark" {
  set_time_limit(3m)
  tab = open_with([Camera {}], marks: [gold_dot(400.0, 0.0)])
  settle(tab)
  tab.click("Pause")
  drag_along(tab, [(0.0, 200.0)])
  one_dot = fingerprint(tab)
  drag_along(tab, [(0.0, -200.0)])
  tab.click("Undo")

  // That holds both while the echoes are being redrawn, and afterward.
  for time in [40ms, 300ms] {
    wait(time)
    expect [200.0, 100.0, -200.0, -400.0].map(y => color_at(tab, 0.0, y))
      == [pink, paper, paper, paper]
    expect color_at(tab, 50.0, 0.0) == gold
  }

  expect status(tab) == "Paused at generation 0" and fingerprint(tab) == one_dot
  tab.click("Redo")
  wait(300ms)
  expect [200.0, -200.0, -100.0].map(y => color_at(tab, 0.0, y)) == [pink, pink, paper]
}

test "on a paused page, Undo takes away a mark's echoes, and leaves the others at their ages" {
  tab = open_with([Camera {}], marks: [gold_dot(400.0, 0.0)])
  tab.click("Bold")
  for key in ["p", "r"] { tab.press(key) }
  for y in [400.0, -400.0] {
    drag_along(tab, [(0.0, y)])
    tab.press("s")
    wait(40ms)
  }

  expect color_at(tab, 0.0, -200.0) == pink
  tab.click("Undo")
  wait(100ms)
  expect [200.0, 100.0, 50.0, -200.0].map(y => color_at(tab, 0.0, y)) == [pink, pink, paper, paper]
  expect color_at(tab, 100.0, 0.0) == gold and color_at(tab, 50.0, 0.0) == paper
}

test "on a paused page, Undo gives the end of another stroke no echoes before their time" {
  tab = open_with([Camera {}])
  tab.click("Pause")
  hold_along(tab, [(400.0, -200.0), (400.0, -100.0)])
  tab.press("s")
  wait(40ms)
  point_at(tab, 400.0, 200.0)
  tab.pointer_up()
  drag_along(tab, [(-400.0, 0.0)])
  tab.click("Undo")
  wait(100ms)
  expect color_at(tab, 200.0, -75.0) == pink and color_at(tab, 200.0, 50.0) == paper
}

test "on a paused page, a mark is back where it was drawn once a change to its camera is undone" {
  tab = open_with([Camera {}])
  tab.click("Pause")
  drag_along(tab, [(200.0, 0.0)])
  for button in ["Mirror", "Remove", "Shuffle the cameras"] {
    tab.click(button)
    wait(40ms)
    expect color_at(tab, 200.0, 0.0) == paper
    tab.click("Undo")
    wait(40ms)
    expect color_at(tab, 200.0, 0.0) == pink
  }
}

test "on a paused page, a mark stays where it was drawn when its camera's color is changed" {
  tab = open_with([Camera {}])
  tab.click("Pause")
  drag_along(tab, [(200.0, 0.0)])
  tab.click("Toward blue")
  wait(40ms)
  expect color_at(tab, 200.0, 0.0) == pink
}

test "on a paused page, a new border has as many echoes as the marks, and Undo takes just those" {
  set_time_limit(2m)
  tab = open_with([Camera {}], marks: [gold_dot(400.0, 0.0)])
  for button in ["Pause", "Replay", "Step", "Step"] { tab.click(button) }
  wait(100ms)
  for (button, has_border) in [("Border round the page", true), ("Undo", false)] {
    tab.click(button)
    wait(100ms)
    expect status(tab) == "Paused at generation 2"
    expect [498.0, 249.0, 124.5, 62.2].map(y => color_at(tab, 0.0, y) != paper)
      == [has_border, has_border, has_border, false]
    expect [200.0, 100.0, 50.0].map(x => color_at(tab, x, 0.0)) == [gold, gold, paper]
  }
}
