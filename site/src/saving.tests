import json
import test_tabs { BrowserTab, open_tab, wait }

import ./camera { Camera }
import ./helpers { color_at, drag_along, gold_dot, hold_along, inks, open_with, pink, saved_scene }

with test_tabs

test "a drawing is still there after a reload" {
  tab = open_with([])
  drag_along(tab, [(0.0, 0.0), (100.0, 0.0)])
  tab.reload()
  wait(100ms)
  expect color_at(tab, 50.0, 0.0) == pink
}

test "two tabs add to the same drawing" {
  first = open_with([])
  second = open_tab("/")
  drag_along(first, [(0.0, 0.0), (100.0, 0.0)])
  drag_along(second, [(0.0, 200.0), (100.0, 200.0)])
  wait(100ms)
  expect color_at(first, 50.0, 200.0) == pink and color_at(second, 50.0, 0.0) == pink
  expect saved_scene(first).marks.size == 2
  expect first.is_disabled("Undo") and second.is_enabled("Undo")
}

// A tab that's frozen, or kept for the Back button, doesn't hear another's save.
fn add_dot_elsewhere(tab: BrowserTab, is_heard: Bool) {
  var theirs = saved_scene(tab)
  theirs.marks.push(gold_dot(0.0, -400.0))
  tab.store(:local, "scene", json.encode(theirs), is_heard: is_heard)
}

test "a tab that missed another's save doesn't erase it" {
  tab = open_with([])
  add_dot_elsewhere(tab, false)
  drag_along(tab, [(300.0, 0.0)])
  expect inks(tab) == "gold pink"
}

test "another tab's save doesn't erase a stroke that's under way" {
  tab = open_with([])
  hold_along(tab, [(300.0, 0.0), (400.0, 0.0)])
  add_dot_elsewhere(tab, true)
  tab.pointer_up()
  expect inks(tab) == "gold pink"
}

type Change = stroke | aim | slide | click(Text) | key(Text)

const changes: List<Change> = [
  :stroke, :aim, :slide, :key("ctrl+z"), :key("ctrl+shift+z"), :click("Rainbow"),
  :click("Put on top"), :click("Remove"), :click("Border round the page"),
  :click("Clear the marks"), :click("Tree"),
]

fn Change.begin(self, tab: BrowserTab) {
  tab.press(if self is :aim { "a" } else { "d" })
  if self is :stroke | :aim { hold_along(tab, [(100.0, 100.0), (200.0, 100.0)]) }
  if self is :slide {
    tab.point_at("Tilt", 20.0, 8.0)
    tab.pointer_down()
  }
}

fn Change.end(self, tab: BrowserTab) {
  match self {
    :click(button) => tab.click(button)
    :key(key) => tab.press(key)
    else => tab.pointer_up()
  }
}

type News = comes_first | comes_midway | never_comes

fn saved_after(tab: BrowserTab, start: Scene, change: Change, news: News) -> Scene {
  tab.store(:local, "scene", json.encode(start))

  // This leaves something to undo and something to redo.
  tab.focus("Mirror")
  for key in ["enter", "enter", "ctrl+z"] { tab.press(key) }
  if news is :comes_first { add_dot_elsewhere(tab, true) }
  change.begin(tab)
  if news is not :comes_first { add_dot_elsewhere(tab, news is :comes_midway) }
  change.end(tab)
  saved_scene(tab)
}

test "every change is made to the newest drawing, whenever this tab hears of that" {
  set_time_limit(5m)
  tab = open_with([Camera {}, Camera { x: -400.0, scale: 0.1 }], marks: [gold_dot(400.0, 0.0)])
  tab.set_frame_rate(2)
  start = saved_scene(tab)
  var wrong = List<(Change, News)>()
  for change in changes {
    in_turn = saved_after(tab, start, change, :comes_first)
    for news in [News.comes_midway, News.never_comes] {
      if change is :click(_) | :key(_) and news is :comes_midway { continue }
      if saved_after(tab, start, change, news) != in_turn { wrong.push((change, news)) }
    }
  }

  expect wrong == []
}

test "the browser asks before leaving a drawing that couldn't be saved" {
  tab = open_with([])
  tab.set_storage_full(true)
  drag_along(tab, [(0.0, 0.0)])
  tab.reload()
  expect tab.browser_messages() == ["Leave site?"]
}

type Progress = under_way | refused | stored

test "the browser asks before leaving just when that would lose a change" {
  set_time_limit(3m)
  tab = open_with([Camera {}])
  var wrong = List<(Change, Progress)>()
  start = saved_scene(tab)
  for change in [Change.stroke, Change.aim, Change.slide] {
    for progress in Progress.all {
      tab.store(:local, "scene", json.encode(start))
      tab.set_storage_full(progress is :refused)
      change.begin(tab)
      if progress is not :under_way { change.end(tab) }
      questions = tab.browser_messages().size
      tab.reload()
      if progress is :under_way { tab.pointer_up() }
      tab.set_storage_full(false)
      was_asked = tab.browser_messages().size > questions
      if was_asked != (saved_scene(tab) == start) { wrong.push((change, progress)) }
    }
  }

  expect wrong == []
}

test "a tab whose last save failed doesn't erase what another has saved since" {
  tab = open_with([])
  tab.set_storage_full(true)
  drag_along(tab, [(300.0, 0.0)])
  tab.set_storage_full(false)
  add_dot_elsewhere(tab, true)
  drag_along(tab, [(400.0, 0.0)])
  expect saved_scene(tab).marks == [gold_dot(0.0, -400.0)]
  expect color_at(tab, 300.0, 0.0) == pink and color_at(tab, 400.0, 0.0) == pink
}

test "the marks of a stroke share a number, which another tab's stroke doesn't get too" {
  tab = open_with([Camera {}])
  hold_along(tab, [(400.0, 0.0), (200.0, 0.0)])
  var theirs = saved_scene(tab)
  theirs.add_stroke([gold_dot(0.0, -400.0)], 1)
  tab.store(:local, "scene", json.encode(theirs), is_heard: each(true, false))
  tab.pointer_up()
  expect saved_scene(tab).marks.map(mark => mark.stroke else 0) == [1, 2, 2]
}
