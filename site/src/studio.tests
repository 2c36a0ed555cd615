import json
import test_tabs { BrowserTab, css, open_tab, role, wait }

import ./camera { Camera }
import ./helpers {
  color_at, drag_along, gold_dot, hold_along, inks, leave_room, open_stored, open_with, paper, pink,
  point_at, saved_scene, stored_size, whole_storage,
}

with test_tabs

test "a drawing is still there after a reload" {
  tab = open_with([])
  drag_along(tab, [(0.0, 0.0), (100.0, 0.0)])
  tab.reload()
  wait(100ms)
  expect color_at(tab, 50.0, 0.0) == pink
}

test "two tabs add to the same drawing" {
  first = open_with([])
  second = open_tab("/")
  drag_along(first, [(0.0, 0.0), (100.0, 0.0)])
  drag_along(second, [(0.0, 200.0), (100.0, 200.0)])
  wait(100ms)
  expect color_at(first, 50.0, 200.0) == pink and color_at(second, 50.0, 0.0) == pink
  expect saved_scene(first).marks.size == 2
  expect first.is_disabled("Undo") and second.is_enabled("Undo")
}

// A tab that's frozen, or kept for the Back button, doesn't hear another's save.
fn add_dot_elsewhere(tab: BrowserTab, is_heard: Bool) {
  var theirs = saved_scene(tab)
  theirs.marks.push(gold_dot(0.0, -400.0))
  tab.store(:local, "scene", json.encode(theirs), is_heard: is_heard)
}

test "a tab that missed another's save doesn't erase it" {
  tab = open_with([])
  add_dot_elsewhere(tab, false)
  drag_along(tab, [(300.0, 0.0)])
  expect inks(tab) == "gold pink"
}

test "another tab's save doesn't erase a stroke that's under way" {
  tab = open_with([])
  hold_along(tab, [(300.0, 0.0), (400.0, 0.0)])
  add_dot_elsewhere(tab, true)
  tab.pointer_up()
  expect inks(tab) == "gold pink"
}

type Change = stroke | aim | slide | click(Text) | key(Text)

const changes: List<Change> = [
  :stroke, :aim, :slide, :key("ctrl+z"), :key("ctrl+shift+z"), :click("Rainbow"),
  :click("Put on top"), :click("Remove"), :click("Border round the page"),
  :click("Clear the marks"), :click("Tree"),
]

fn Change.begin(self, tab: BrowserTab) {
  tab.press(if self is :aim { "a" } else { "d" })
  if self is :stroke | :aim { hold_along(tab, [(100.0, 100.0), (200.0, 100.0)]) }
  if self is :slide {
    tab.point_at("Tilt", 20.0, 8.0)
    tab.pointer_down()
  }
}

fn Change.end(self, tab: BrowserTab) {
  match self {
    :click(button) => tab.click(button)
    :key(key) => tab.press(key)
    else => tab.pointer_up()
  }
}

type News = comes_first | comes_midway | never_comes

fn saved_after(tab: BrowserTab, start: Scene, change: Change, news: News) -> Scene {
  tab.store(:local, "scene", json.encode(start))

  // This leaves something to undo and something to redo.
  tab.focus("Mirror")
  for key in ["enter", "enter", "ctrl+z"] { tab.press(key) }
  if news is :comes_first { add_dot_elsewhere(tab, true) }
  change.begin(tab)
  if news is not :comes_first { add_dot_elsewhere(tab, news is :comes_midway) }
  change.end(tab)
  saved_scene(tab)
}

test "every change is made to the newest drawing, whenever this tab hears of that" {
  set_time_limit(5m)
  tab = open_with([Camera {}, Camera { x: -400.0, scale: 0.1 }], marks: [gold_dot(400.0, 0.0)])
  tab.set_frame_rate(2)
  start = saved_scene(tab)
  var wrong = List<(Change, News)>()
  for change in changes {
    in_turn = saved_after(tab, start, change, :comes_first)
    for news in [News.comes_midway, News.never_comes] {
      if change is :click(_) | :key(_) and news is :comes_midway { continue }
      if saved_after(tab, start, change, news) != in_turn { wrong.push((change, news)) }
    }
  }

  expect wrong == []
}

test "a saved camera that doesn't shrink is refused" {
  // The page falls back on the spiral, whose camera is at 91%.
  (scale, size) = each((0.7, "70"), (1.0, "91"))
  tab = open_stored(`{"rig":{"mounts":[{"number":1,"camera":{"scale":` + "{scale}" + `}}]}}`)
  expect tab.value("Size") == size
}

test "Undo takes back a whole stroke with its echoes, and Redo brings it back" {
  tab = open_with([Camera { scale: 0.5 }])
  drag_along(tab, [(400.0, 100.0), (300.0, 100.0), (200.0, 100.0)])
  wait(200ms)
  tab.click("Undo")
  wait(40ms)
  expect color_at(tab, 350.0, 100.0) == paper and color_at(tab, 175.0, 50.0) == paper
  expect tab.is_disabled("Undo") and saved_scene(tab).marks == []
  tab.click("Redo")
  wait(40ms)
  expect color_at(tab, 350.0, 100.0) == pink and color_at(tab, 175.0, 50.0) == pink
  expect tab.is_disabled("Redo") and saved_scene(tab).marks.size == 2
}

test "Undo in the middle of a stroke takes back that stroke, and ends it" {
  tab = open_with([])
  drag_along(tab, [(0.0, 0.0)])
  hold_along(tab, [(0.0, 100.0), (100.0, 100.0)])
  tab.press_in("Undo", "enter")
  point_at(tab, 200.0, 100.0)
  tab.pointer_up()
  wait(40ms)
  expect color_at(tab, 50.0, 100.0) == paper and color_at(tab, 150.0, 100.0) == paper
  expect color_at(tab, 0.0, 0.0) == pink
}

test "Clear removes the marks, leaves the cameras, and can be undone" {
  tab = open_with([Camera {}])
  drag_along(tab, [(400.0, 0.0)])
  tab.click("Clear the marks")
  wait(40ms)
  expect color_at(tab, 400.0, 0.0) == paper and saved_scene(tab).rig.mounts.size == 1
  expect tab.is_disabled("Clear the marks")
  tab.click("Undo")
  wait(40ms)
  expect color_at(tab, 400.0, 0.0) == pink
}

test "the border is echoed while it's switched on" {
  tab = open_with([Camera { scale: 0.8 }])
  tab.click("Border round the page")
  wait(60ms)
  expect color_at(tab, 398.5, 0.0) != paper
  tab.click("Border round the page")
  wait(60ms)
  expect color_at(tab, 398.5, 0.0) == paper
}

test "drawing and Undo go on working when nothing more can be saved" {
  tab = open_with([])
  tab.set_storage_full(true)
  drag_along(tab, [(0.0, 0.0)])
  drag_along(tab, [(100.0, 0.0)])
  tab.press("ctrl+z")
  wait(40ms)
  expect color_at(tab, 0.0, 0.0) == pink and color_at(tab, 100.0, 0.0) == paper
}

test "the browser asks before leaving a drawing that couldn't be saved" {
  tab = open_with([])
  tab.set_storage_full(true)
  drag_along(tab, [(0.0, 0.0)])
  tab.reload()
  expect tab.browser_messages() == ["Leave site?"]
}

type Progress = under_way | refused | stored

test "the browser asks before leaving just when that would lose a change" {
  set_time_limit(3m)
  tab = open_with([Camera {}])
  var wrong = List<(Change, Progress)>()
  start = saved_scene(tab)
  for change in [Change.stroke, Change.aim, Change.slide] {
    for progress in Progress.all {
      tab.store(:local, "scene", json.encode(start))
      tab.set_storage_full(progress is :refused)
      change.begin(tab)
      if progress is not :under_way { change.end(tab) }
      questions = tab.browser_messages().size
      tab.reload()
      if progress is :under_way { tab.pointer_up() }
      tab.set_storage_full(false)
      was_asked = tab.browser_messages().size > questions
      if was_asked != (saved_scene(tab) == start) { wrong.push((change, progress)) }
    }
  }

  expect wrong == []
}

test "a tab whose last save failed doesn't erase what another has saved since" {
  tab = open_with([])
  tab.set_storage_full(true)
  drag_along(tab, [(300.0, 0.0)])
  tab.set_storage_full(false)
  add_dot_elsewhere(tab, true)
  drag_along(tab, [(400.0, 0.0)])
  expect saved_scene(tab).marks == [gold_dot(0.0, -400.0)]
  expect color_at(tab, 300.0, 0.0) == pink and color_at(tab, 400.0, 0.0) == pink
}

test "moving a camera's slider ends a stroke that a finger is drawing" {
  (tab, stage) = (open_with([Camera { scale: 0.1 }]), css(".stage"))
  tab.finger_down(stage, 100.0, 100.0)
  tab.point_at("Tilt", 20.0, 8.0)
  tab.pointer_down()
  tab.finger_move(stage, 200.0, 100.0)
  tab.finger_up()
  tab.pointer_up()
  expect tab.value("Tilt") != "0"
  expect saved_scene(tab).marks.map(mark => mark.points.size) == [1]
}

test "Undo takes back the last 100 changes, and no more" {
  set_time_limit(3m)
  tab = open_with([Camera {}])
  tab.focus("Mirror")
  for _ in 0..101 { tab.press("enter") }
  for _ in 0..99 { tab.press("ctrl+z") }
  expect tab.is_enabled("Undo")
  tab.press("ctrl+z")
  expect tab.is_disabled("Undo") and saved_scene(tab).rig.mounts[0].camera.is_mirrored
}

const unreadable_notice = "Your saved drawing couldn't be read. Your next change will replace it."

test "an unreadable save is announced, and stays until the first change" {
  tab = open_stored(`{"rig": 3`)
  expect tab.texts(role(:alert)) == [unreadable_notice] and tab.value("Size") == "91"
  expect tab.stored(:local, "scene") == `{"rig": 3`
  drag_along(tab, [(0.0, -450.0)])
  expect tab.texts(role(:alert)) == [] and saved_scene(tab).marks.size == 5
}

// A saved drawing that has lost its end, and has this many characters left.
fn cut_drawing(size: Int) -> Text {
  mark = json.encode(gold_dot(400.0, 0.0)) + ","
  (`{"rig":{"mounts":[]},"marks":[` + mark.repeat(size / mark.size + 1)).first_bytes(size)
}

fn is_failure_shown(tab: BrowserTab) -> Bool { tab.screen().contains("couldn't be saved") }

test "the next change replaces an unreadable save of any size, whose copy is kept if it fits" {
  set_time_limit(3m)
  (size, is_kept) =
    each((3_000_000, true), (whole_storage - "scene".size, false), (2_300_000, true))
  text = cut_drawing(size)
  tab = open_stored(text)
  expect tab.texts(role(:alert)) == [unreadable_notice] and tab.value("Size") == "91"
  drag_along(tab, [(0.0, -450.0)])
  expect tab.texts(role(:alert)) == [] and not is_failure_shown(tab) and tab.is_enabled("Undo")
  tab.reload()
  expect tab.texts(role(:alert)) == [] and tab.browser_messages() == []
  expect saved_scene(tab).marks.size == 5
  expect (tab.stored(:local, "scene.unread") == text) == is_kept

  // A save that does fail still says so.
  tab.set_storage_full(true)
  drag_along(tab, [(0.0, 450.0)])
  expect is_failure_shown(tab)
}

test "a large save that became unreadable while the page was open is replaced too" {
  (tab, text) = (open_with([]), cut_drawing(3_000_000))
  tab.store(:local, "scene", text, is_heard: each(true, false))
  drag_along(tab, [(0.0, -450.0)])
  expect tab.texts(role(:alert)) == [] and tab.stored(:local, "scene.unread") == text
  expect saved_scene(tab).marks.last()?.ink.name == "pink"
}

fn copy_keys(tab: BrowserTab) -> List<Text> {
  tab.stored_keys(:local).filter(key => key.starts_with("scene.unread"))
}

// Another key fills the rest of storage, but for a note of about 120 characters that Stet keeps.
const room = 100_000

// What's saved after each of some changes. They need about 200 characters, then 8,000 for a larger
// drawing, and then 10,000 with that in the row.
fn saved_over(tab: BrowserTab, text: Str, earlier_copy: Text?) -> List<Text> {
  tab.store(:local, "recent", none)
  for key in copy_keys(tab) { tab.store(:local, key, none) }
  tab.store(:local, "scene", text)
  tab.store(:local, "scene.unread", earlier_copy)
  tab.reload()
  var saves = List<Text>(), has_fitted = true
  for change in [Change.click("Blank"), :click("Spiral"), :stroke, :click("Tree")] {
    change.begin(tab)
    change.end(tab)
    saves.push(["scene", "recent"].map(key => tab.stored(:local, key) else "").join(" "))
    needed = stored_size(tab, "scene") + stored_size(tab, "recent")
    has_fitted = has_fitted and needed + text.size <= room
    copies = copy_keys(tab).filter_map(key => tab.stored(:local, key))
    expect copies.count(kept => kept == text) == (if has_fitted { 1 } else { 0 })
    expect copies.all(kept => kept == text or earlier_copy == kept)
    expect tab.texts(role(:alert)) == []
  }

  saves
}

test "unreadable text never costs a change, then or later, and is kept for as long as it fits" {
  set_time_limit(5m)
  tab = open_with([])
  tab.set_frame_rate(1)
  wanted = saved_over(tab, "?", none)
  tab.store(:local, "recent", none)
  tab.store(:local, "filler", "x".repeat(whole_storage - room - 200))
  for size in [room / 2 - 500, room / 2 + 500, room - 20_000, room - 9000, room - 3000, room] {
    expect saved_over(tab, cut_drawing(size), none) == wanted
  }

  // An earlier copy has taken nearly all the room.
  for size in [1, 2000] {
    expect saved_over(tab, cut_drawing(size), cut_drawing(room - size)) == wanted
  }
}

test "the copy of an unreadable save stays if giving it up wouldn't make room" {
  tab = open_with([])
  tab.store(:local, "scene.unread", "?")
  leave_room(tab, 0)
  drag_along(tab, [(0.0, 0.0)])
  expect is_failure_shown(tab) and tab.stored(:local, "scene.unread") == "?"
}

test "a tab that failed to replace an unreadable save doesn't replace another tab's drawing" {
  tab = open_stored("?")
  tab.set_storage_full(true)
  drag_along(tab, [(0.0, -450.0)])
  expect tab.stored(:local, "scene") == "?"
  tab.set_storage_full(false)
  theirs = Preset.fern.scene()
  tab.store(:local, "scene", json.encode(theirs), is_heard: each(true, false))
  drag_along(tab, [(0.0, 450.0)])
  expect saved_scene(tab) == theirs
}

test "a first visit opens on the spiral, with no notice" {
  tab = open_tab("/")
  expect tab.texts(role(:alert)) == [] and tab.value("Size") == "91"
}

// Texts that are cut short, have the wrong shape, or break a rule of a camera, a mark or the rig.
fn damaged(text: Str) -> List<Text> {
  [0, text.size / 2, text.size - 1].map(size => Text(text.first_bytes(size))) + [
    "null",
    "[{text}]",
    text.replace(`"scale":0.5`, `"scale":1.5`),
    text.replace("gold", "mauve"),
    text.replace(`"number":2`, `"number":1`),
  ]
}

test "the notice shows just while the save is unreadable, whatever the damage and whenever it comes" {
  set_time_limit(3m)
  tab = open_with([Camera {}, Camera {}], marks: [gold_dot(400.0, 0.0)])
  whole = json.encode(saved_scene(tab))
  var wrong = List<Text>()
  for text in damaged(whole) + [whole] {
    tab.store(:local, "scene", text)
    for is_reloaded in [false, true] {
      if is_reloaded { tab.reload() }

      // None of these is a change to the drawing.
      for key in ["a", "p", "r", "ctrl+z"] { tab.press(key) }
      is_announced = tab.texts(role(:alert)) == [unreadable_notice]
      if is_announced == (text == whole) or tab.stored(:local, "scene") != text { wrong.push(text) }
    }
  }

  expect wrong == []
}

test "the marks of a stroke share a number, which another tab's stroke doesn't get too" {
  tab = open_with([Camera {}])
  hold_along(tab, [(400.0, 0.0), (200.0, 0.0)])
  var theirs = saved_scene(tab)
  theirs.add_stroke([gold_dot(0.0, -400.0)], 1)
  tab.store(:local, "scene", json.encode(theirs), is_heard: each(true, false))
  tab.pointer_up()
  expect saved_scene(tab).marks.map(mark => mark.stroke else 0) == [1, 2, 2]
}
