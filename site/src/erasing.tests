// Erase, as a person uses it.
import json
import test_tabs { BrowserTab, css, open_tab, wait }

import ./camera { Camera }
import ./helpers {
  color_at, dot, drag_along, erase_at, error_at, fingerprint, gold, gold_dot, hint, hold_along,
  inks, old_dot, old_drawing, open_settled, open_stored, open_with, paper, pink, point_at,
  saved_scene, set_fade, settle, status,
}
import ./lens { Fade }
import ./plane { distance, point }
import ./presets { Preset }
import ./scene { Mark, Scene }
import ./shapes { circle }

with test_tabs

test "a stroke is erased by its echo, or from near that, as if it had never been drawn" {
  set_time_limit(3m)
  tab = open_settled([Camera {}], [dot(:pink, 0.0, 400.0)])
  pink_alone = fingerprint(tab)
  tab.store(:local, "scene", json.encode(Scene {
    ..saved_scene(tab),
    marks: [gold_dot(400.0, 0.0), dot(:pink, 0.0, 400.0)],
  }))

  settle(tab)
  erase_at(tab, 100.0, 60.0)
  expect inks(tab) == "gold pink" and tab.is_disabled("Undo")
  point_at(tab, 100.0, 0.0)
  expect hint(tab)
    == "Press and let go to erase this stroke and its echoes. You're on an echo: generation 2."
  erase_at(tab, 100.0, 0.0)
  settle(tab)
  expect fingerprint(tab) == pink_alone
  tab.click("Undo")
  settle(tab)
  expect color_at(tab, 100.0, 0.0) == gold and tab.is_disabled("Undo")
  erase_at(tab, 100.0, 15.0)
  expect inks(tab) == "pink"
}

test "a line through four generations is still one stroke after the row, a reload and a camera's move" {
  set_time_limit(3m)
  tab = open_with([Camera {}])
  drag_along(tab, [(400.0, 0.0), (60.0, 0.0)])
  drag_along(tab, [(0.0, 400.0), (0.0, 300.0)])
  marks = saved_scene(tab).marks
  expect marks.size == 5
  tab.click("Fern")
  tab.reload()
  tab.click("Open recent drawing 1")
  tab.type("Across", "30")
  settle(tab)
  erase_at(tab, 450.0, 0.0)
  expect saved_scene(tab).marks == marks[4..]
}

test "an original goes before echoes, and a higher camera's echo before a lower one's" {
  set_time_limit(3m)
  (is_first_on_top, left) = each((false, "gold"), (true, "pink"))
  cameras = [Camera { x: -100.0 }, Camera { x: 100.0 }]
  marks = [dot(:blue, 100.0, 200.0), dot(:pink, 0.0, 400.0), gold_dot(400.0, 400.0)]
  tab = open_settled(if is_first_on_top { cameras.reversed() } else { cameras.list() }, marks)
  for expected in ["pink gold", left, ""] {
    erase_at(tab, 100.0, 200.0)
    settle(tab)
    expect inks(tab) == expected
  }
}

test "on a paused page, an echo can't be erased before it appears, and what's left keeps its age" {
  set_time_limit(2m)
  tab = open_settled([Camera {}], [gold_dot(400.0, 0.0)])
  for button in ["Pause", "Replay", "Step"] { tab.click(button) }
  wait(40ms)
  erase_at(tab, 100.0, 0.0)
  expect inks(tab) == "gold"
  tab.click("Bold")
  drag_along(tab, [(0.0, 100.0)])
  tab.click("Step")
  wait(40ms)
  erase_at(tab, 200.0, 0.0)
  wait(100ms)
  expect [400.0, 200.0, 100.0].all(x => color_at(tab, x, 0.0) == paper)
  expect status(tab).starts_with("Paused")
  expect [400.0, 200.0, 100.0, 50.0].map(y => color_at(tab, 0.0, y)) == [pink, pink, pink, paper]
  point_at(tab, 0.0, 100.0)
  expect hint(tab).ends_with("You're on its stand-in.")
  erase_at(tab, 0.0, 100.0)
  wait(100ms)
  expect inks(tab) == "" and [400.0, 200.0, 100.0].all(y => color_at(tab, 0.0, y) == paper)

  // Both come back as they were.
  for _ in 0..2 { tab.click("Undo") }
  wait(100ms)
  expect [400.0, 200.0, 100.0, 50.0].map(y => color_at(tab, 0.0, y)) == [pink, pink, pink, paper]
  expect [100.0, 50.0].map(x => color_at(tab, x, 0.0)) == [gold, paper]
}

test "a starting scene is one's own with a shape erased, and isn't once an added stroke is erased" {
  set_time_limit(5m)
  tab = open_tab("/")
  tab.type("Pace", "60")
  settle(tab)
  erase_at(tab, 426.0, -12.0)
  starless = saved_scene(tab)
  expect starless.marks == Preset.spiral.scene().marks[1..] and tab.count(css(".recent li")) == 0
  tab.click("Fern")
  settle(tab)
  (fern, row) = (fingerprint(tab), tab.stored(:local, "recent"))
  expect row == `{"drawings":[` + json.encode(starless) + "]}"
  tab.click("Draw")
  drag_along(tab, circle(point(60.0, 100.0), 25.0).map(place => (place.x, place.y)))
  tab.reload()
  tab.type("Pace", "60")
  marks = saved_scene(tab).marks
  expect marks.size > 2
  erase_at(tab, marks[2].points[0].x, marks[2].points[0].y)
  settle(tab)
  expect fingerprint(tab) == fern
  tab.click("Tree")
  expect tab.stored(:local, "recent") == row
}

fn open_old_drawing() -> BrowserTab {
  dots = [old_dot("gold", 400, 0), old_dot("pink", 0, 400), old_dot("blue", -400, 0)]
  tab = open_stored(old_drawing(dots))
  tab.press("e")
  settle(tab)
  tab
}

test "a press can slide to another stroke, and Escape cancels it without disturbing the echoes" {
  set_time_limit(2m)
  tab = open_old_drawing()
  hold_along(tab, [(200.0, 0.0), (0.0, 200.0)])
  tab.press("escape")
  tab.pointer_up()
  expect inks(tab) == "gold pink blue" and status(tab) == "Settled at generation 11"
  drag_along(tab, [(200.0, 0.0), (0.0, 200.0)])
  expect inks(tab) == "gold blue"
}

test "another tab's erasing never turns a press on a different stroke" {
  set_time_limit(2m)
  tab = open_old_drawing()
  hold_along(tab, [(0.0, 200.0)])
  is_heard = each(true, false)
  if is_heard {
    other = open_tab("/")
    erase_at(other, 400.0, 0.0)
  } else {
    var theirs = saved_scene(tab)
    theirs.erase(0)
    tab.store(:local, "scene", json.encode(theirs), is_heard: false)
  }

  tab.pointer_up()
  wait(100ms)
  expect inks(tab) == "pink blue" and color_at(tab, 400.0, 0.0) == paper and tab.is_disabled("Undo")
}

test "a press that ends on nothing, off the page, or in any way but letting go erases nothing" {
  set_time_limit(2m)
  (tab, stage) = (open_with([], marks: [gold_dot(480.0, 0.0)]), css(".stage"))
  tab.click("Erase")
  drag_along(tab, [(480.0, 0.0), (300.0, 0.0)])
  drag_along(tab, [(480.0, 0.0), (505.0, 0.0)])
  hold_along(tab, [(480.0, 0.0)])
  tab.hide()
  tab.show()
  tab.pointer_up()
  box = tab.bounding_box(stage)
  tab.finger_down(stage, 0.98 * box.width, 0.5 * box.height)
  tab.cancel_touch()
  expect inks(tab) == "gold" and tab.is_disabled("Undo")
  tab.finger_down(stage, 0.5 * box.width, 0.5 * box.height)
  tab.finger_move(stage, 0.98 * box.width, 0.5 * box.height)
  tab.finger_up()
  expect inks(tab) == ""
}

test "the crosshair erases when it lets go, and not when the focus leaves" {
  set_time_limit(2m)
  tab = open_settled([Camera {}], [gold_dot(80.0, 0.0)])
  tab.press_in("Pause", "e")
  for key in ["shift+tab", "space", "right", "tab"] { tab.press(key) }
  expect inks(tab) == "gold"
  for key in ["shift+tab", "space", "right"] { tab.press(key) }
  expect hint(tab) == "Let go to erase this stroke and its echoes. You're on an echo: generation 1."
  tab.press("space")
  expect inks(tab) == ""
}

test "echoes from a camera that has moved are refused, with the reason, but not for a new shift" {
  set_time_limit(2m)
  tab = open_settled([Camera {}], [gold_dot(400.0, 0.0), dot(:pink, 0.0, 400.0)])
  for button in ["Pause", "Toward blue", "Erase"] { tab.click(button) }
  point_at(tab, 200.0, 0.0)
  expect hint(tab).ends_with("generation 1.")
  tab.type("Across", "100")
  for x in [200.0, 300.0] { erase_at(tab, x, 0.0) }
  expect inks(tab) == "gold pink"
  expect hint(tab)
    == "A camera has changed, so only originals can be taken until the echoes catch up. Press Play."
  erase_at(tab, 0.0, 400.0)
  wait(300ms)
  erase_at(tab, 300.0, 0.0)
  expect inks(tab) == ""
}

test "under four of the largest cameras, a dot is erased by its echo in the lowest" {
  set_time_limit(3m)
  cameras = [0.0, 7.0, 31.0, 100.0].map(tilt => Camera { scale: 0.95, tilt })
  tab = open_with(cameras, marks: [Mark { ink: :gold, width: 4.0, points: [point(480.0, 0.0)] }])
  tab.press("e")
  wait(800ms)
  for x in [100.0, 50.0, 0.0] { point_at(tab, x, 0.0) }
  drag_along(tab, [(456.0, 0.0)])
  expect inks(tab) == ""
}

test "an echo that Undo is still redrawing can't be taken until it's back" {
  set_time_limit(2m)
  tab = open_settled([Camera {}], [gold_dot(400.0, 0.0), dot(:pink, 0.0, 400.0)])
  tab.click("Pause")
  erase_at(tab, 200.0, 0.0)
  settle(tab)
  tab.press("ctrl+z")
  wait(40ms)
  expect color_at(tab, 200.0, 0.0) == paper and hint(tab).starts_with("Point at a stroke")
  point_at(tab, 0.0, 200.0)
  expect hint(tab).ends_with("generation 1.")
  point_at(tab, 200.0, 0.0)
  settle(tab)
  expect color_at(tab, 200.0, 0.0) == gold and hint(tab).ends_with("generation 1.")
}

test "another tab erases a stroke whole, and this paused one keeps the next stroke's stand-in" {
  set_time_limit(2m)
  (tab, other) = (open_with([Camera {}]), open_tab("/"))
  tab.click("Pause")
  drag_along(tab, [(400.0, 0.0), (60.0, 0.0)])
  drag_along(tab, [(0.0, 200.0)])
  erase_at(other, 450.0, 0.0)
  wait(40ms)
  expect inks(tab) == "pink"
  expect color_at(tab, 0.0, 200.0) == pink and color_at(tab, 200.0, 0.0) == paper
}

test "the border can't be erased, and an echo can with Draw inside echoes off" {
  tab = open_with([Camera {}], marks: [gold_dot(400.0, 0.0)])
  for switch in ["Border round the page", "Draw inside echoes"] { tab.click(switch) }
  wait(100ms)
  for x in [-498.0, -249.0, 200.0] { erase_at(tab, x, 0.0) }
  expect inks(tab) == "" and saved_scene(tab).has_border
  tab.click("Undo")
  tab.click("Undo")
  expect tab.is_disabled("Undo")
}

test "Erase and Recolor take the pink that shows, and not the gold that has faded away in front" {
  set_time_limit(3m)
  cameras = [Camera { x: -211.0, y: -322.0 }, Camera { scale: 0.95, tilt: 137.5, fade: 50 }]
  tab = open_settled(cameras, [gold_dot(450.0, 0.0), dot(:pink, 0.0, 400.0)])
  expect error_at(tab, -211.0, -122.0, (255, 79, 167)) <= 12
  (tool, left) = each(("Erase", "gold"), ("Recolor", "gold blue"))
  for button in ["Blue ink", tool] { tab.click(button) }
  point_at(tab, -211.0, -122.0)
  expect hint(tab).ends_with("You're on an echo: generation 1.")
  drag_along(tab, [(-211.0, -122.0)])
  expect inks(tab) == left
}

test "Erase takes an echo that keeps an eighth of its strength, and none that's fainter" {
  set_time_limit(2m)
  tab = open_settled([Camera { scale: 0.8, fade: 50 }], [gold_dot(450.0, 0.0)])
  tab.click("Erase")
  for x in [175.0, 60.0] {
    hold_along(tab, [(x, 0.0)])
    expect tab.count(css(".outline")) == 0
    tab.pointer_up()
    expect saved_scene(tab).marks.size == 1 and tab.is_disabled("Undo")
  }

  hold_along(tab, [(230.0, 0.0)])
  expect tab.count(css(".outline")) == 2 and hint(tab).ends_with("generation 3.")
  tab.pointer_up()
  expect saved_scene(tab).marks == []
}

test "on a paused page, Erase goes by the fade as it's set, before that has reached the echoes" {
  tab = open_settled([Camera {}], [gold_dot(400.0, 0.0)])
  for button in ["Pause", "Erase"] { tab.click(button) }
  for (fade, outlines) in [(50, 0), (40, 2)] {
    set_fade(tab, Fade(fade))
    point_at(tab, 25.0, 0.0)
    expect tab.count(css(".outline")) == outlines
  }
}

test "a line into a faded tunnel has fewer pieces, and is erased whole all the same" {
  set_time_limit(2m)
  (fade, widths, end) = each((50, "8 16 16", 80.0), (0, "8 16 16 16 32", 320.0))
  tab = open_with([Camera { fade: Fade(fade) }])
  drag_along(tab, [(400.0, 0.0), (20.0, 0.0)])
  marks = saved_scene(tab).marks
  expect marks.map(mark => "{mark.width}").join(" ") == widths
  expect marks.all(mark => mark.stroke == 1)
  places = marks.flat_map(mark => mark.points)
  expect distance(places[places.size - 1], point(end, 0.0)) < 1.0
  erase_at(tab, 330.0, 0.0)
  expect saved_scene(tab).marks == []
}

test "a finger reaches further than a mouse, in the screen's pixels" {
  set_time_limit(2m)
  (tab, stage) = (open_with([], marks: [gold_dot(0.0, 0.0)]), css(".stage"))
  tab.click("Erase")
  width = tab.bounding_box(stage).width
  (edge, middle) = (0.54 * width, 0.5 * width)
  tab.point_at(stage, edge + 15.0, middle)
  tab.pointer_down()
  tab.pointer_up()
  expect inks(tab) == "gold"
  for (gap, left) in [(20.0, "gold"), (15.0, "")] {
    tab.finger_down(stage, edge + gap, middle)
    tab.finger_up()
    expect inks(tab) == left
  }
}

test "the crosshair takes ink that's 10 units away, and not 20" {
  set_time_limit(2m)
  tab = open_with([], marks: [gold_dot(0.0, 0.0)])
  for key in ["tab", "e"] + List.filled(6, "right") + ["space", "space"] { tab.press(key) }
  expect inks(tab) == "gold"
  for key in ["left", "space", "space"] { tab.press(key) }
  expect inks(tab) == ""
}
