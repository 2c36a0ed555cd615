import json
import test_tabs { BrowserTab, css, open_tab, wait }

import ./camera { Camera }
import ./helpers {
  color_at, drag_along, gold_dot, hold_along, inks, open_with, paper, pink, point_at, saved_scene,
}

with test_tabs

test "a drawing is still there after a reload" {
  tab = open_with([])
  drag_along(tab, [(0.0, 0.0), (100.0, 0.0)])
  tab.reload()
  wait(100ms)
  expect color_at(tab, 50.0, 0.0) == pink
}

test "two tabs add to the same drawing" {
  first = open_with([])
  second = open_tab("/")
  drag_along(first, [(0.0, 0.0), (100.0, 0.0)])
  drag_along(second, [(0.0, 200.0), (100.0, 200.0)])
  wait(100ms)
  expect color_at(first, 50.0, 200.0) == pink and color_at(second, 50.0, 0.0) == pink
  expect saved_scene(first).marks.size == 2
  expect first.is_disabled("Undo") and second.is_enabled("Undo")
}

// A tab that's frozen, or kept for the Back button, doesn't hear another's save.
fn add_dot_elsewhere(tab: BrowserTab, is_heard: Bool) {
  var theirs = saved_scene(tab)
  theirs.marks.push(gold_dot(0.0, -400.0))
  tab.store(:local, "scene", json.encode(theirs), is_heard: is_heard)
}

test "a tab that missed another's save doesn't erase it" {
  tab = open_with([])
  add_dot_elsewhere(tab, false)
  drag_along(tab, [(300.0, 0.0)])
  expect inks(tab) == "gold pink"
}

test "another tab's save doesn't erase a stroke that's under way" {
  tab = open_with([])
  hold_along(tab, [(300.0, 0.0), (400.0, 0.0)])
  add_dot_elsewhere(tab, true)
  tab.pointer_up()
  expect inks(tab) == "gold pink"
}

type Change = stroke | aim | slide | click(Text) | key(Text)

const changes: List<Change> = [
  :stroke, :aim, :slide, :key("ctrl+z"), :key("ctrl+shift+z"), :click("Rainbow"),
  :click("Put on top"), :click("Remove"), :click("Border round the page"),
  :click("Clear the marks"), :click("Tree"),
]

fn Change.begin(self, tab: BrowserTab) {
  tab.press(if self is :aim { "a" } else { "d" })
  if self is :stroke | :aim { hold_along(tab, [(100.0, 100.0), (200.0, 100.0)]) }
  if self is :slide {
    tab.point_at("Tilt", 20.0, 8.0)
    tab.pointer_down()
  }
}

fn Change.end(self, tab: BrowserTab) {
  match self {
    :click(button) => tab.click(button)
    :key(key) => tab.press(key)
    else => tab.pointer_up()
  }
}

type News = comes_first | comes_midway | never_comes

fn saved_after(tab: BrowserTab, start: Scene, change: Change, news: News) -> Scene {
  tab.store(:local, "scene", json.encode(start))

  // This leaves something to undo and something to redo.
  tab.focus("Mirror")
  for key in ["enter", "enter", "ctrl+z"] { tab.press(key) }
  if news is :comes_first { add_dot_elsewhere(tab, true) }
  change.begin(tab)
  if news is not :comes_first { add_dot_elsewhere(tab, news is :comes_midway) }
  change.end(tab)
  saved_scene(tab)
}

test "every change is made to the newest drawing, whenever this tab hears of that" {
  set_time_limit(5m)
  tab = open_with([Camera {}, Camera { x: -400.0, scale: 0.1 }], marks: [gold_dot(400.0, 0.0)])
  tab.set_frame_rate(2)
  start = saved_scene(tab)
  var wrong = List<(Change, News)>()
  for change in changes {
    in_turn = saved_after(tab, start, change, :comes_first)
    for news in [News.comes_midway, News.never_comes] {
      if change is :click(_) | :key(_) and news is :comes_midway { continue }
      if saved_after(tab, start, change, news) != in_turn { wrong.push((change, news)) }
    }
  }

  expect wrong == []
}

test "Undo takes back a whole stroke with its echoes, and Redo brings it back" {
  tab = open_with([Camera { scale: 0.5 }])
  drag_along(tab, [(400.0, 100.0), (300.0, 100.0), (200.0, 100.0)])
  wait(200ms)
  tab.click("Undo")
  wait(40ms)
  expect color_at(tab, 350.0, 100.0) == paper and color_at(tab, 175.0, 50.0) == paper
  expect tab.is_disabled("Undo") and saved_scene(tab).marks == []
  tab.click("Redo")
  wait(40ms)
  expect color_at(tab, 350.0, 100.0) == pink and color_at(tab, 175.0, 50.0) == pink
  expect tab.is_disabled("Redo") and saved_scene(tab).marks.size == 2
}

test "Undo in the middle of a stroke takes back that stroke, and ends it" {
  tab = open_with([])
  drag_along(tab, [(0.0, 0.0)])
  hold_along(tab, [(0.0, 100.0), (100.0, 100.0)])
  tab.press_in("Undo", "enter")
  point_at(tab, 200.0, 100.0)
  tab.pointer_up()
  wait(40ms)
  expect color_at(tab, 50.0, 100.0) == paper and color_at(tab, 150.0, 100.0) == paper
  expect color_at(tab, 0.0, 0.0) == pink
}

test "Clear removes the marks, leaves the cameras, and can be undone" {
  tab = open_with([Camera {}])
  drag_along(tab, [(400.0, 0.0)])
  tab.click("Clear the marks")
  wait(40ms)
  expect color_at(tab, 400.0, 0.0) == paper and saved_scene(tab).rig.mounts.size == 1
  expect tab.is_disabled("Clear the marks")
  tab.click("Undo")
  wait(40ms)
  expect color_at(tab, 400.0, 0.0) == pink
}

test "the border is echoed while it's switched on" {
  tab = open_with([Camera { scale: 0.8 }])
  tab.click("Border round the page")
  wait(60ms)
  expect color_at(tab, 398.5, 0.0) != paper
  tab.click("Border round the page")
  wait(60ms)
  expect color_at(tab, 398.5, 0.0) == paper
}

test "drawing and Undo go on working when nothing more can be saved" {
  tab = open_with([])
  tab.set_storage_full(true)
  drag_along(tab, [(0.0, 0.0)])
  drag_along(tab, [(100.0, 0.0)])
  tab.press("ctrl+z")
  wait(40ms)
  expect color_at(tab, 0.0, 0.0) == pink and color_at(tab, 100.0, 0.0) == paper
}

test "the browser asks before leaving a drawing that couldn't be saved" {
  tab = open_with([])
  tab.set_storage_full(true)
  drag_along(tab, [(0.0, 0.0)])
  tab.reload()
  expect tab.browser_messages() == ["Leave site?"]
}

type Progress = under_way | refused | stored

test "the browser asks before leaving just when that would lose a change" {
  set_time_limit(3m)
  tab = open_with([Camera {}])
  var wrong = List<(Change, Progress)>()
  start = saved_scene(tab)
  for change in [Change.stroke, Change.aim, Change.slide] {
    for progress in Progress.all {
      tab.store(:local, "scene", json.encode(start))
      tab.set_storage_full(progress is :refused)
      change.begin(tab)
      if progress is not :under_way { change.end(tab) }
      questions = tab.browser_messages().size
      tab.reload()
      if progress is :under_way { tab.pointer_up() }
      tab.set_storage_full(false)
      was_asked = tab.browser_messages().size > questions
      if was_asked != (saved_scene(tab) == start) { wrong.push((change, progress)) }
    }
  }

  expect wrong == []
}

test "a tab whose last save failed doesn't erase what another has saved since" {
  tab = open_with([])
  tab.set_storage_full(true)
  drag_along(tab, [(300.0, 0.0)])
  tab.set_storage_full(false)
  add_dot_elsewhere(tab, true)
  drag_along(tab, [(400.0, 0.0)])
  expect saved_scene(tab).marks == [gold_dot(0.0, -400.0)]
  expect color_at(tab, 300.0, 0.0) == pink and color_at(tab, 400.0, 0.0) == pink
}

test "moving a camera's slider ends a stroke that a finger is drawing" {
  (tab, stage) = (open_with([Camera { scale: 0.1 }]), css(".stage"))
  tab.finger_down(stage, 100.0, 100.0)
  tab.point_at("Tilt", 20.0, 8.0)
  tab.pointer_down()
  tab.finger_move(stage, 200.0, 100.0)
  tab.finger_up()
  tab.pointer_up()
  expect tab.value("Tilt") != "0"
  expect saved_scene(tab).marks.map(mark => mark.points.size) == [1]
}

test "Undo takes back the last 100 changes, and no more" {
  set_time_limit(3m)
  tab = open_with([Camera {}])
  tab.focus("Mirror")
  for _ in 0..101 { tab.press("enter") }
  for _ in 0..99 { tab.press("ctrl+z") }
  expect tab.is_enabled("Undo")
  tab.press("ctrl+z")
  expect tab.is_disabled("Undo") and saved_scene(tab).rig.mounts[0].camera.is_mirrored
}

test "the marks of a stroke share a number, which another tab's stroke doesn't get too" {
  tab = open_with([Camera {}])
  hold_along(tab, [(400.0, 0.0), (200.0, 0.0)])
  var theirs = saved_scene(tab)
  theirs.add_stroke([gold_dot(0.0, -400.0)], 1)
  tab.store(:local, "scene", json.encode(theirs), is_heard: each(true, false))
  tab.pointer_up()
  expect saved_scene(tab).marks.map(mark => mark.stroke else 0) == [1, 2, 2]
}
