import json
import random
import test_tabs { BrowserTab, css, open_blank_tab, open_tab, role, wait }

import ./camera { Camera }
import ./helpers {
  color_at, drag_along, fingerprint, gold, gold_dot, hold_along, leave_room, old_dot, old_drawing,
  open_with, paper, rgb_at, saved_scene, settle, status,
}
import ./presets { Preset }
import ./rig { Rig }
import ./scene { Mark }

with test_tabs

table Drawing | y: F64 {
  a           | 0.0
  b           | 100.0
  c           | 200.0
  d           | 300.0
}

fn Drawing.scene(self) -> Scene {
  Scene { rig: Rig.of([Camera {}]), marks: [gold_dot(400.0, @y)] }
}

// The last is left on the page, and the others have each been cleared in turn.
fn open_after(drawings: [Drawing]) -> BrowserTab {
  tab = open_with([Camera {}])
  tab.click("Bold")
  for i, drawing in drawings {
    if i > 0 { tab.click("Clear the marks") }
    draw(tab, drawing)
  }

  tab
}

fn draw(tab: BrowserTab, drawing: Drawing) { drag_along(tab, [(400.0, drawing.y)]) }

// Reads the row from its pictures, with a letter for each dot that's in each.
fn shown(tab: BrowserTab) -> Text {
  var pictures = List<Text>()
  for place in 1..=tab.count(css(".recent li")) {
    thumbnail = ".recent li:nth-child({place}) canvas"
    var dots = ""
    for drawing in Drawing.all {
      (red, _, _) = rgb_at(tab, 400.0, drawing.y, canvas: thumbnail)
      if red > 200 { dots.add(drawing.name) }
    }

    pictures.push(dots)
  }

  pictures.join(" ")
}

test "the row is hidden until a drawing is replaced, and then shows under the starting scenes" {
  tab = open_tab("/")
  expect not tab.is_visible("Recent drawings")
  tab.click("Fern")
  expect not tab.is_visible("Recent drawings")
  draw(tab, :a)
  tab.click("Tree")
  expect tab.bounding_box(role(:heading, "Recent drawings")).y > tab.bounding_box("Blank").y
}

test "a drawing outlasts a tour of the starting scenes and a reload, in every pixel" {
  set_time_limit(2m)
  tab = open_after([:a])
  tab.click("Border round the page")
  settle(tab)
  (drawing, picture) = (saved_scene(tab), fingerprint(tab))
  tab.click("Fern")
  tab.press_in("Across", "left")
  expect saved_scene(tab).rig != Preset.fern.scene().rig
  for button in ["Tree", "Clear the marks", "Blank"] { tab.click(button) }
  tab.reload()
  expect shown(tab) == "a"
  tab.click("Open recent drawing 1")
  settle(tab)
  expect saved_scene(tab) == drawing and fingerprint(tab) == picture
  tab.click("Undo")
  expect saved_scene(tab) == Preset.blank.scene() and tab.is_disabled("Undo") and shown(tab) == "a"
}

test "the row keeps the newest three, and none twice" {
  set_time_limit(2m)
  tab = open_after([:a, :b, :c, :d])
  for button in ["Clear the marks", "Undo", "Clear the marks"] {
    tab.click(button)
    expect shown(tab) == "d c b"
  }
}

test "the same drawing isn't kept twice for having other numbers on its strokes" {
  tab = open_with([])
  for stroke in [1, 3] {
    drawing = Scene { rig: Rig.of([]), marks: [Mark { ..gold_dot(400.0, 0.0), stroke }] }
    tab.store(:local, "scene", json.encode(drawing))
    tab.click("Clear the marks")
  }

  expect shown(tab) == "a"
}

test "a chosen drawing goes ahead of the one that it replaces, and stays as it was" {
  set_time_limit(2m)
  tab = open_after([:a, :b, :c, :d])
  expect shown(tab) == "c b a"
  tab.click("Open recent drawing 3")
  expect shown(tab) == "a d c"
  draw(tab, :b)
  tab.reload()
  expect shown(tab) == "a d c" and saved_scene(tab).marks.size == 2
  tab.click("Throw away recent drawing 2")
  tab.click("Throw it away")
  tab.reload()
  expect shown(tab) == "a c"
}

test "a double click opens the drawing that was clicked, though another takes its place" {
  tab = open_after([:a, :b, :c, :d])
  tab.double_click("Open recent drawing 3")
  expect shown(tab) == "a d c"
}

test "a chosen drawing's echoes grow from nothing, as a starting scene's do" {
  tab = open_after([:a, :b])
  settle(tab)
  tab.click("Pause")
  tab.click("Open recent drawing 1")
  wait(300ms)
  expect status(tab) == "Paused at generation 0"
  expect color_at(tab, 400.0, 0.0) != paper and color_at(tab, 200.0, 0.0) == paper
  expect color_at(tab, 400.0, 100.0) == paper and color_at(tab, 200.0, 50.0) == paper
}

test "two tabs share the row, and a drawing that can't join it is only replaced after a yes" {
  set_time_limit(2m)
  (first, second) = (open_after([:a]), open_tab("/"))
  first.click("Clear the marks")
  second.click("Bold")
  draw(second, :b)
  second.click("Clear the marks")
  expect shown(first) == "b a" and shown(second) == "b a"
  draw(first, :c)
  drawing = saved_scene(first)
  first.set_storage_full(true)
  first.click("Fern")
  first.click("Cancel")
  wait(40ms)
  expect color_at(first, 400.0, 200.0) != paper and saved_scene(first) == drawing
  expect shown(first) == "b a"
  first.click("Fern")
  first.click("Replace it")
  wait(40ms)
  expect color_at(first, 400.0, 200.0) == paper and first.value("Size") == "86"
  expect shown(first) == "b a" and shown(second) == "b a"
}

fn store_row(tab: BrowserTab, drawings: [Drawing], is_heard: Bool = true) {
  var row = Row()
  for drawing in reverse drawings { row.put_first(drawing.scene()) }
  tab.store(:local, "recent", json.encode(row), is_heard: is_heard)
}

test "a tab that missed another's saves keeps the newest drawing, in the newest row" {
  tab = open_after([:a])
  store_row(tab, [:b], is_heard: false)
  tab.store(:local, "scene", json.encode(Drawing.c.scene()), is_heard: false)
  tab.click("Fern")
  expect shown(tab) == "c b"
}

test "a stroke that's under way is kept with its drawing" {
  tab = open_after([:a])
  hold_along(tab, [(400.0, 100.0)])
  tab.press_in("Fern", "enter")
  tab.pointer_up()
  expect shown(tab) == "ab" and saved_scene(tab) == Preset.fern.scene()
}

const question = "Replace this drawing without keeping it?"

fn all_stored(tab: BrowserTab) -> List<Text?> {
  tab.stored_keys(:local).map(name => tab.stored(:local, name))
}

test "each way of replacing a drawing asks, and a no changes nothing, even once there's room" {
  tab = open_after([:a, :b])
  stored = all_stored(tab)
  tab.set_storage_full(true)
  for button in ["Clear the marks", "Tree", "Open recent drawing 1"] {
    tab.click(button)
    expect tab.is_visible(question)
    tab.press("escape")
    expect shown(tab) == "a" and all_stored(tab) == stored and tab.texts(role(:alert)) == []
  }

  tab.set_storage_full(false)
  tab.click("Undo")
  expect saved_scene(tab).marks == []
  draw(tab, :c)
  tab.click("Clear the marks")
  tab.reload()
  expect shown(tab) == "c a" and tab.browser_messages() == []
}

test "full storage brings no question if there's nothing to lose" {
  tab = open_after([:a])
  for button in ["Tree", "Undo"] { tab.click(button) }
  tab.set_storage_full(true)
  for button in ["Fern", "Clear the marks", "Open recent drawing 1"] {
    tab.click(button)
    expect not tab.is_visible(question)
  }

  wait(40ms)
  expect color_at(tab, 400.0, 0.0) != paper and shown(tab) == "a"
}

test "marks that the page failed to save are kept with their drawing" {
  tab = open_after([:a])
  tab.set_storage_full(true)
  draw(tab, :b)
  tab.set_storage_full(false)
  tab.click("Fern")
  tab.reload()
  expect shown(tab) == "ab" and saved_scene(tab) == Preset.fern.scene()
}

test "a yes doesn't give up what another tab has drawn since the question" {
  tab = open_after([:a])
  tab.set_storage_full(true)
  tab.click("Fern")
  tab.set_storage_full(false)
  tab.store(:local, "scene", json.encode(Drawing.b.scene()), is_heard: each(true, false))
  tab.click("Replace it")
  expect shown(tab) == "b" and saved_scene(tab) == Preset.fern.scene()
}

test "a drawing is only thrown away after a yes, and then nothing is left of it in storage" {
  tab = open_after([:a])
  for button in ["Clear the marks", "Throw away recent drawing 1", "Cancel"] { tab.click(button) }
  expect shown(tab) == "a" and all_stored(tab).any(text => text?.contains("pink") == true)
  for button in ["Throw away recent drawing 1", "Throw it away"] { tab.click(button) }
  expect not tab.is_visible("Recent drawings")
  expect all_stored(tab).all(text => text?.contains("pink") == false)
}

test "the drawing that was asked about is thrown away, though another tab has moved it" {
  tab = open_with([])
  store_row(tab, [:b, :a])
  tab.click("Throw away recent drawing 1")
  store_row(tab, [:c, :b, :a], is_heard: each(true, false))
  tab.click("Throw it away")
  expect shown(tab) == "c a"
}

test "if the browser refuses to throw a drawing away, the page says so" {
  tab = open_with([])
  store_row(tab, [:b, :a])
  tab.set_storage_full(true)
  for button in ["Throw away recent drawing 1", "Throw it away"] { tab.click(button) }
  expect shown(tab) == "b a" and tab.has_text(css(".toast"), "wouldn't let the drawing be thrown")
}

test "when storage is really full, throwing one drawing away makes room for another" {
  set_time_limit(2m)
  tab = open_with([])
  for drawing in [Drawing.a, :b, :c] {
    tab.click("Blank")

    // It takes about 5,000 characters.
    large = Scene { ..drawing.scene(), marks: List.filled(100, gold_dot(400.0, drawing.y)) }
    tab.store(:local, "scene", json.encode(large))
  }

  leave_room(tab, 2000)
  for button in ["Clear the marks", "Cancel", "Throw away recent drawing 1", "Throw it away"] {
    tab.click(button)
  }

  tab.click("Clear the marks")
  tab.reload()
  expect shown(tab) == "c a" and saved_scene(tab).marks == []
}

test "the row works by touch, and fits a phone" {
  tab = open_with([])
  tab.resize(320, 700)
  store_row(tab, [:c, :b, :a])
  expect not tab.overflows_horizontally(css("html"))
  for button in ["Open recent drawing 3", "Throw away recent drawing 2", "Throw it away"] {
    tab.tap(button)
  }

  expect shown(tab) == "a b" and saved_scene(tab) == Drawing.a.scene()
}

test "the row works by keyboard, and the focus stays with a drawing that moves" {
  tab = open_with([])
  store_row(tab, [:b, :a])
  tab.focus("Blank")
  for pressed in ["tab", "tab", "tab", "enter"] { tab.press(pressed) }
  expect saved_scene(tab) == Drawing.a.scene() and tab.is_focused("Open recent drawing 1")
  for pressed in ["tab", "space", "tab", "enter"] { tab.press(pressed) }
  expect shown(tab) == "b" and tab.count(css(".gallery:focus-within")) == 1
}

test "the row is still offered when the page's own save is unreadable" {
  tab = open_blank_tab()
  tab.store(:local, "scene", `{"rig": 3`)
  store_row(tab, [:a])
  tab.visit("/")
  expect tab.has_text(role(:alert), "Your saved drawing couldn't be read.")
  expect shown(tab) == "a" and tab.value("Size") == "91"
  expect tab.stored(:local, "scene") == `{"rig": 3`
  tab.click("Open recent drawing 1")
  expect saved_scene(tab) == Drawing.a.scene() and shown(tab) == "a"
  expect tab.texts(role(:alert)) == []
}

test "an unreadable row is announced, and the page's drawing still opens" {
  tab = open_blank_tab()
  tab.store(:local, "recent", `{"drawings": [3`)

  // This is how A was saved before there was a row.
  tab.store(:local, "scene", old_drawing([old_dot("gold", 400, 0)]))
  tab.visit("/")
  tab.click("Bold")
  draw(tab, :b)
  expect color_at(tab, 400.0, 0.0) == gold and tab.stored(:local, "recent") == `{"drawings": [3`
  expect tab.texts(role(:alert))
    == ["Your recent drawings couldn't be read. The next one that's kept will replace them."]
  tab.click("Fern")
  expect shown(tab) == "ab" and tab.texts(role(:alert)) == []
}

type Move = add_dot | mirror | undo | redo | clear | start_tree | choose | throw_away

// The row's rule, on a plain list. The chosen drawing goes first, and then the replaced one if it
// has marks of one's own, which here are pink. There are at most three, and none twice.
fn expected_row(row: [Scene], replaced: Scene, chosen: [Scene]) -> List<Scene> {
  var wanted = chosen.list(), once = List<Scene>()
  if replaced.marks.any(mark => mark.ink is :pink) { wanted.push(replaced) }
  for drawing in wanted + row {
    if once.size < 3 and not once.has(drawing) { once.push(drawing) }
  }

  once
}

test "the row agrees with a plain list, through random moves in two tabs" {
  set_time_limit(5m)
  tabs = [open_with([Camera {}]), open_tab("/")]
  for tab in tabs { tab.set_frame_rate(1) }
  var dice = random.new(11), row = List<Scene>(), pushed_out = 0
  for _ in 0..90 {
    (tab, place) = (tabs[dice.below(2)], dice.below(3))
    before = saved_scene(tab)
    move = if dice.below(4) == 0 { Move.add_dot } else { Move.all[dice.below(Move.all.size)] }
    if move is :choose | :throw_away and place >= row.size { continue }
    match move {
      :add_dot => drag_along(tab, [(490.0, F64(dice.below(400)))])
      :mirror => tab.press_in("Mirror", "enter")
      :undo => tab.press("ctrl+z")
      :redo => tab.press("ctrl+shift+z")
      :clear => if before.marks != [] { tab.press_in("Clear the marks", "enter") }
      :start_tree => tab.press_in("Tree", "enter")
      :choose => tab.press_in("Open recent drawing {place + 1}", "enter")
      :throw_away => {
        tab.press_in("Throw away recent drawing {place + 1}", "enter")
        tab.press_in("Throw it away", "enter")
        _ = row.remove(place)
      }
    }

    if move is :choose { expect saved_scene(tab) == row[place] }
    if move is :clear | :start_tree | :choose {
      next = expected_row(row, before, if move is :choose { row[place..=place] } else { [] })
      pushed_out += row.count(drawing => not next.has(drawing))
      row = next
    }

    expect json.decode<Row>(tab.stored(:local, "recent") else `{"drawings":[]}`).drawings == row
    expect tabs.all(open => open.count(css(".recent li")) == row.size)
  }

  expect pushed_out > 0
}
