import json
import test_tabs { BrowserTab, becomes_true, css, open_tab, role, wait }

import ./camera { Camera }
import ./helpers {
  color_at, drag_along, gold, gold_dot, hint, open_with, paper, pink, point_at, saved_scene, settle,
}
import ./scene { Scene }

with test_tabs

test "the page opens on a star, whose echoes then grow" {
  tab = open_tab("/")
  wait(50ms)
  expect color_at(tab, 294.0, -480.0) == gold and color_at(tab, 395.0, -326.0) == paper
  wait(100ms)
  expect color_at(tab, 395.0, -326.0) != paper
}

test "the picture is saved as a PNG of the page" {
  tab = open_tab("/")
  wait(100ms)
  tab.click("Save a picture")
  expect becomes_true(1s, () => tab.downloads().size == 1)
  picture = tab.downloads()[0]
  expect picture.name == "feedback.png" and picture.body[1..4] == "PNG".bytes
  expect picture.body.be32(16) == 1000 and picture.body.be32(20) == 1000
}

test "the page stays square, and nothing spills sideways, at any width" {
  tab = open_with(List.filled(4, Camera {}))
  for width in [320, 390, 800, 980, 1920] {
    tab.resize(width, 800)
    box = tab.bounding_box(css("#page"))
    expect box.width.is_near(box.height, 0.1) and not tab.overflows_horizontally(css("html"))
  }
}

test "the four tools fit side by side, on a phone and in the narrow column of a wide window" {
  tab = open_with([])
  for width in [320, 980] {
    tab.resize(width, 800)
    group = css("[aria-label=Tool]")
    boxes = tab.bounding_boxes(css("[aria-label=Tool] button"))
    expect tab.texts(css("[aria-label=Tool] button")) == ["Draw", "Aim", "Erase", "Recolor"]
    expect boxes.all(box => box.y == boxes[0].y and box.width >= 44.0 and box.height >= 44.0)
    expect not tab.overflows_horizontally(group) and not tab.overflows_horizontally("Recolor")
  }
}

test "on a phone, a mark lands under the pointer" {
  tab = open_with([Camera {}])
  tab.resize(390, 800, pixel_ratio: 3.0)
  tab.reload()
  drag_along(tab, [(200.0, 100.0)])
  wait(200ms)
  expect color_at(tab, 200.0, 100.0) == pink and color_at(tab, 400.0, 200.0) == pink
}

test "on a dense screen, a mark lands under the pointer, and so do its original and its echo" {
  (pixel_ratio, pixels) = each((2.0, "1500"), (3.0, "2000"))
  tab = open_with([Camera {}])
  tab.resize(1280, 800, pixel_ratio: pixel_ratio)
  tab.reload()
  drag_along(tab, [(200.0, 100.0)])
  wait(200ms)
  expect tab.attribute(css("#page"), "width") == pixels
  expect [400.0, 200.0, 100.0].map(x => color_at(tab, x, x / 2.0)) == [pink, pink, pink]
  expect color_at(tab, 207.0, 100.0) == paper and color_at(tab, 193.0, 100.0) == paper
}

test "a mark still lands under the pointer after the window is resized" {
  tab = open_with([Camera {}])
  drag_along(tab, [(-400.0, 0.0)])
  tab.resize(390, 800)
  drag_along(tab, [(200.0, 100.0)])
  wait(200ms)
  expect color_at(tab, 200.0, 100.0) == pink and color_at(tab, 400.0, 200.0) == pink
}

test "Tab shows each tip that the mouse would" {
  set_time_limit(3m)
  tab = open_with([Camera {}, Camera {}])
  tab.set_frame_rate(1)
  var unseen = List<Text>(), tips = 0
  while not tab.is_focused("Keyboard shortcuts") {
    tab.press("tab")
    tipped = css("[data-tip]:focus-within:not([data-tip] *)")
    if tab.count(tipped) == 0 { continue }
    tip = tab.attribute(tipped, "data-tip") else panic("it has a tip")
    tips += 1
    if not becomes_true(400ms, () => tab.texts(role(:tooltip)) == [tip]) { unseen.push(tip) }
  }

  expect unseen == [] and tips > 20
}

test "random clicks and keys don't break the page" {
  set_time_limit(5m)
  tab = open_tab("/")
  tab.set_frame_rate(2)
  tab.run_random_steps(40)
}

// The screen gives each button as "[Undo]", "[Draw, on]" or "[Redo, disabled]".
fn enabled_buttons(tab: BrowserTab) -> List<Text> {
  var labels = List<Text>()
  for piece in tab.screen().split('[').list()[1..] {
    (label, state) = piece.cut(']').0.cut(',')
    if state != " disabled" { labels.push(label) }
  }

  labels
}

test "whichever button takes a drawing's marks away, another tab can get that drawing back" {
  set_time_limit(5m)
  (tab, other) = (open_with([Camera {}], marks: [gold_dot(400.0, 0.0)]), open_tab("/"))
  for open in [tab, other] { open.set_frame_rate(1) }
  start = saved_scene(tab)
  var lost = List<Text>(), replaced = 0
  for i, button in enabled_buttons(tab) {
    drawing = Scene { ..start, marks: [gold_dot(400.0, F64(i))], has_border: true }
    tab.store(:local, "scene", json.encode(drawing))
    tab.press_in(button, "space")
    tab.press("escape")
    if saved_scene(tab).marks == drawing.marks { continue }
    replaced += 1
    if other.is_visible("Open recent drawing 1") { other.click("Open recent drawing 1") }
    if saved_scene(other) != drawing { lost.push(button) }
  }

  expect lost == [] and replaced >= 10
}

test "README.md's first drawing goes as it says" {
  set_time_limit(3m)
  tab = open_tab("/")
  tab.click("Blank")
  wait(2s)
  for button in ["Bold", "Pause"] { tab.click(button) }
  point_at(tab, 250.0, 0.0)
  expect hint(tab).starts_with("You're inside an echo: generation 4, at 41% size")
  drag_along(tab, [(250.0, 0.0)])

  // These are the original and its first three echoes.
  places = [(468.0, -392.0), (423.0, -244.0), (367.0, -134.0), (308.0, -54.0)]
  for steps in 0..4 {
    for generation, (x, y) in places {
      expect (color_at(tab, x, y) != paper) == (generation <= steps)
    }

    expect color_at(tab, 250.0, 0.0) == pink
    tab.press("s")
    wait(40ms)
  }

  expect not [pink, paper].has(color_at(tab, 250.0, 0.0))
  tab.press("p")
  settle(tab)
}
