// Steps and questions for the page tests. Places are in the page's units, from its middle.
import codec
import json
import sha256
import test_tabs { BrowserTab, becomes_true, css, open_blank_tab, wait }

import ./brush { Brush }
import ./camera { Camera }
import ./colors { Ink }
import ./lens { Fade }
import ./plane { Point, point }
import ./rig { Rig }
import ./scene { Mark, Scene }
import ./stroke { Stroke }

pub const paper = "#0b0a14"
pub const gold = "#ffd23f"
pub const pink = "#ff4fa7"

pub fn open_stored(text: Str) -> BrowserTab {
  tab = open_blank_tab()
  tab.store(:local, "scene", text)
  tab.visit("/")
  tab
}

pub fn open_with(cameras: [Camera], marks: [Mark] = []) -> BrowserTab {
  open_stored(json.encode(Scene { rig: Rig.of(cameras), marks }))
}

pub fn saved_scene(tab: BrowserTab) -> Scene {
  json.try_decode<Scene>(tab.stored(:local, "scene") else "") else panic("no scene is saved")
}

pub fn inks(tab: BrowserTab) -> Text { saved_scene(tab).marks.map(mark => mark.ink.name).join(" ") }

// A drawing as it was saved before cameras had a fade. It's spelled out, so that it can't follow a
// change to the types.
pub fn old_drawing(marks: [Text]) -> Text {
  `{"rig":{"mounts":[{"number":1,"camera":{"x":0,"y":0,"scale":0.5,"tilt":0,`
    + `"is_mirrored":false,"shift":"unchanged","strength":25}}]},`
    + `"marks":[`
    + marks.join(",")
    + `],"has_border":false}`
}

// A dot as it was saved before strokes had numbers.
pub fn old_dot(ink: Str, x: Int, y: Int) -> Text {
  json.fill(`{"ink":?,"width":80,"points":[{"x":?,"y":?}]}`, ink, x, y)
}

// Chromium's storage holds this many characters, counting the keys.
pub const whole_storage = 5 * 1024 * 1024

pub fn stored_size(tab: BrowserTab, key: Str) -> Int {
  tab.stored(:local, key).map(text => key.size + text.size) else 0
}

// Unlike `set_storage_full`, this fills the real storage, where a save that shrinks still works.
pub fn leave_room(tab: BrowserTab, room: Int) {
  used = tab.stored_keys(:local).sum(key => stored_size(tab, key)) + "filler".size
  tab.store(:local, "filler", "x".repeat(whole_storage - used - room))
}

// It's large, so that its third echo still has a solid middle.
pub fn gold_dot(x: F64, y: F64) -> Mark { Mark { ink: :gold, width: 80.0, points: [point(x, y)] } }

pub fn dot(ink: Ink, x: F64, y: F64) -> Mark { Mark { ..gold_dot(x, y), ink } }

// Adds one stroke that loops round a place for a minute, at 120 moves a second. It keeps every
// move, where a real stroke's Trail keeps about half, so it's about twice as heavy as a real one.
pub fn scribble(edit scene: Scene, center: Point, radius: F64) {
  var stroke = Stroke(Brush { nib: :fine }, scene.rig)
  for move in 0..7200 {
    time = F64(move) / 120.0
    _ = stroke.draw_to(center + point((time * 2.3).sin(), (time * 1.7).cos()) * radius)
  }

  scene.add_stroke(stroke.marks, 1)
}

// Where a place is, in pixels from the top left corner of the page's canvas or a thumbnail.
fn in_pixels(tab: BrowserTab, canvas: Str, x: F64, y: F64) -> Point {
  point(x + 500.0, y + 500.0) * tab.bounding_box(css(canvas)).width / 1000.0
}

pub type Rgb = (Int, Int, Int)

pub fn rgb_at(tab: BrowserTab, x: F64, y: F64, canvas: Str = "#page") -> Rgb {
  pixel = in_pixels(tab, canvas, x, y)
  color = tab.color_at(css(canvas), pixel.x, pixel.y)
  (color.r, color.g, color.b)
}

pub fn color_at(tab: BrowserTab, x: F64, y: F64) -> Text {
  (r, g, b) = rgb_at(tab, x, y)
  "#{r.hex(2)}{g.hex(2)}{b.hex(2)}"
}

// The most that red, green or blue is off by. Each generation rounds a mixed color a little.
pub fn error_at(tab: BrowserTab, x: F64, y: F64, wanted: Rgb, canvas: Str = "#page") -> Int {
  (r, g, b) = rgb_at(tab, x, y, canvas: canvas)
  max((r - wanted.0).abs(), max((g - wanted.1).abs(), (b - wanted.2).abs()))
}

pub fn point_at(tab: BrowserTab, x: F64, y: F64) {
  pixel = in_pixels(tab, "#page", x, y)
  tab.point_at(css(".stage"), pixel.x, pixel.y)
}

// Presses at the first place and moves through the others, without letting go.
pub fn hold_along(tab: BrowserTab, path: [(F64, F64)]) {
  for i, (x, y) in path {
    point_at(tab, x, y)
    if i == 0 { tab.pointer_down() }
  }

  wait(40ms)
}

pub fn drag_along(tab: BrowserTab, path: [(F64, F64)]) {
  hold_along(tab, path)
  tab.pointer_up()
}

pub fn erase_at(tab: BrowserTab, x: F64, y: F64) {
  tab.click("Erase")
  drag_along(tab, [(x, y)])
}

pub fn set_fade(tab: BrowserTab, fade: Fade) {
  tab.type("Fade", "{fade}")
  tab.press("tab")
}

pub fn hint(tab: BrowserTab) -> Text { tab.texts(css("#hint")).join("") }

pub fn status(tab: BrowserTab) -> Text { tab.texts(css("#generation")).join("") }

pub fn settle(tab: BrowserTab) {
  for _ in 0..40 {
    wait(100ms)
    if status(tab).starts_with("Settled") { return }
  }

  panic("the page never settled, and says: {status(tab)}")
}

pub fn open_settled(cameras: [Camera], marks: [Mark]) -> BrowserTab {
  tab = open_with(cameras, marks: marks)
  tab.type("Pace", "60")
  settle(tab)
  tab
}

// Two of these are equal only if every pixel of the page is.
pub fn fingerprint(tab: BrowserTab) -> Text {
  saved = tab.downloads().size
  tab.click("Save a picture")
  if not becomes_true(1s, () => tab.downloads().size > saved) { panic("no picture was saved") }
  codec.hex(sha256.sha256(tab.downloads()[saved].body))
}

pub fn is_as_replayed(tab: BrowserTab) -> Bool {
  settled = fingerprint(tab)
  tab.click("Replay")
  settle(tab)
  fingerprint(tab) == settled
}
