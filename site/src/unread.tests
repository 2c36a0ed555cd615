import json
import test_tabs { BrowserTab, open_tab, role }

import ./camera { Camera }
import ./helpers {
  drag_along, gold_dot, leave_room, open_stored, open_with, saved_scene, stored_size, whole_storage,
}
import ./presets { Preset }

with test_tabs

const unreadable_notice = "Your saved drawing couldn't be read. Your next change will replace it."

test "a first visit opens on the spiral, with no notice" {
  tab = open_tab("/")
  expect tab.texts(role(:alert)) == [] and tab.value("Size") == "91"
}

test "a saved camera that doesn't shrink is refused" {
  // The page falls back on the spiral, whose camera is at 91%.
  (scale, size) = each((0.7, "70"), (1.0, "91"))
  tab = open_stored(`{"rig":{"mounts":[{"number":1,"camera":{"scale":` + "{scale}" + `}}]}}`)
  expect tab.value("Size") == size
}

test "an unreadable save is announced, and stays until the first change" {
  tab = open_stored(`{"rig": 3`)
  expect tab.texts(role(:alert)) == [unreadable_notice] and tab.value("Size") == "91"
  expect tab.stored(:local, "scene") == `{"rig": 3`
  drag_along(tab, [(0.0, -450.0)])
  expect tab.texts(role(:alert)) == [] and saved_scene(tab).marks.size == 5
}

// Texts that are cut short, have the wrong shape, or break a rule of a camera, a mark or the rig.
fn damaged(text: Str) -> List<Text> {
  [0, text.size / 2, text.size - 1].map(size => Text(text.first_bytes(size))) + [
    "null",
    "[{text}]",
    text.replace(`"scale":0.5`, `"scale":1.5`),
    text.replace("gold", "mauve"),
    text.replace(`"number":2`, `"number":1`),
  ]
}

test "the notice shows just while the save is unreadable, whatever the damage and whenever it comes" {
  set_time_limit(3m)
  tab = open_with([Camera {}, Camera {}], marks: [gold_dot(400.0, 0.0)])
  whole = json.encode(saved_scene(tab))
  var wrong = List<Text>()
  for text in damaged(whole) + [whole] {
    tab.store(:local, "scene", text)
    for is_reloaded in [false, true] {
      if is_reloaded { tab.reload() }

      // None of these is a change to the drawing.
      for key in ["a", "p", "r", "ctrl+z"] { tab.press(key) }
      is_announced = tab.texts(role(:alert)) == [unreadable_notice]
      if is_announced == (text == whole) or tab.stored(:local, "scene") != text { wrong.push(text) }
    }
  }

  expect wrong == []
}

// A saved drawing that has lost its end, and has this many characters left.
fn cut_drawing(size: Int) -> Text {
  mark = json.encode(gold_dot(400.0, 0.0)) + ","
  (`{"rig":{"mounts":[]},"marks":[` + mark.repeat(size / mark.size + 1)).first_bytes(size)
}

fn is_failure_shown(tab: BrowserTab) -> Bool { tab.screen().contains("couldn't be saved") }

test "the next change replaces an unreadable save of any size, whose copy is kept if it fits" {
  set_time_limit(3m)
  (size, is_kept) =
    each((3_000_000, true), (whole_storage - "scene".size, false), (2_300_000, true))
  text = cut_drawing(size)
  tab = open_stored(text)
  expect tab.texts(role(:alert)) == [unreadable_notice] and tab.value("Size") == "91"
  drag_along(tab, [(0.0, -450.0)])
  expect tab.texts(role(:alert)) == [] and not is_failure_shown(tab) and tab.is_enabled("Undo")
  tab.reload()
  expect tab.texts(role(:alert)) == [] and tab.browser_messages() == []
  expect saved_scene(tab).marks.size == 5
  expect (tab.stored(:local, "scene.unread") == text) == is_kept

  // A save that does fail still says so.
  tab.set_storage_full(true)
  drag_along(tab, [(0.0, 450.0)])
  expect is_failure_shown(tab)
}

test "a large save that became unreadable while the page was open is replaced too" {
  (tab, text) = (open_with([]), cut_drawing(3_000_000))
  tab.store(:local, "scene", text, is_heard: each(true, false))
  drag_along(tab, [(0.0, -450.0)])
  expect tab.texts(role(:alert)) == [] and tab.stored(:local, "scene.unread") == text
  expect saved_scene(tab).marks.last()?.ink.name == "pink"
}

fn copy_keys(tab: BrowserTab) -> List<Text> {
  tab.stored_keys(:local).filter(key => key.starts_with("scene.unread"))
}

// Another key fills the rest of storage, but for a note of about 120 characters that Stet keeps.
const room = 100_000

// What's saved after each of some changes. They need about 200 characters, then 8,000 for a larger
// drawing, and then 10,000 with that in the row.
fn saved_over(tab: BrowserTab, text: Str, earlier_copy: Text?) -> List<Text> {
  tab.store(:local, "recent", none)
  for key in copy_keys(tab) { tab.store(:local, key, none) }
  tab.store(:local, "scene", text)
  tab.store(:local, "scene.unread", earlier_copy)
  tab.reload()
  var saves = List<Text>(), has_fitted = true
  for change in ["Blank", "Spiral", "a stroke", "Tree"] {
    if change == "a stroke" {
      drag_along(tab, [(100.0, 100.0), (200.0, 100.0)])
    } else {
      tab.click(change)
    }

    saves.push(["scene", "recent"].map(key => tab.stored(:local, key) else "").join(" "))
    needed = stored_size(tab, "scene") + stored_size(tab, "recent")
    has_fitted = has_fitted and needed + text.size <= room
    copies = copy_keys(tab).filter_map(key => tab.stored(:local, key))
    expect copies.count(kept => kept == text) == (if has_fitted { 1 } else { 0 })
    expect copies.all(kept => kept == text or earlier_copy == kept)
    expect tab.texts(role(:alert)) == []
  }

  saves
}

test "unreadable text never costs a change, then or later, and is kept for as long as it fits" {
  set_time_limit(5m)
  tab = open_with([])
  tab.set_frame_rate(1)
  wanted = saved_over(tab, "?", none)
  tab.store(:local, "recent", none)
  tab.store(:local, "filler", "x".repeat(whole_storage - room - 200))
  for size in [room / 2 - 500, room / 2 + 500, room - 20_000, room - 9000, room - 3000, room] {
    expect saved_over(tab, cut_drawing(size), none) == wanted
  }

  // An earlier copy has taken nearly all the room.
  for size in [1, 2000] {
    expect saved_over(tab, cut_drawing(size), cut_drawing(room - size)) == wanted
  }
}

test "the copy of an unreadable save stays if giving it up wouldn't make room" {
  tab = open_with([])
  tab.store(:local, "scene.unread", "?")
  leave_room(tab, 0)
  drag_along(tab, [(0.0, 0.0)])
  expect is_failure_shown(tab) and tab.stored(:local, "scene.unread") == "?"
}

test "a tab that failed to replace an unreadable save doesn't replace another tab's drawing" {
  tab = open_stored("?")
  tab.set_storage_full(true)
  drag_along(tab, [(0.0, -450.0)])
  expect tab.stored(:local, "scene") == "?"
  tab.set_storage_full(false)
  theirs = Preset.fern.scene()
  tab.store(:local, "scene", json.encode(theirs), is_heard: each(true, false))
  drag_along(tab, [(0.0, 450.0)])
  expect saved_scene(tab) == theirs
}
