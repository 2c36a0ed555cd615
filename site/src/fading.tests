// Fade, as a person sees it. Rounding adds up, so a color may be off by 3 in a first echo, and by
// 12 in a later one.
import json
import test_tabs { BrowserTab, css, open_tab, role, wait }

import ./camera { Camera }
import ./helpers {
  Rgb, color_at, dot, drag_along, erase_at, error_at, fingerprint, gold, gold_dot, hint,
  is_as_replayed, old_drawing, open_settled, open_stored, open_with, paper, pink, rgb_at,
  saved_scene, set_fade, settle,
}
import ./lens { Fade }
import ./plane { distance, point }
import ./rig { Rig }
import ./scene { Mark, Scene }

with test_tabs

const half_gold: Rgb = (133, 110, 42)
const quarter_gold: Rgb = (72, 60, 31)

fn gold_on_paper(strength: F64) -> Rgb {
  (mixed(11.0, 255.0, strength), mixed(10.0, 210.0, strength), mixed(20.0, 63.0, strength))
}

fn mixed(from: F64, to: F64, share: F64) -> Int {
  (from + (to - from) * share).round().to_int_clamped()
}

fn open_faded(fade: Fade) -> BrowserTab { open_settled([Camera { fade }], [gold_dot(400.0, 0.0)]) }

test "each echo is fainter than its source, and the original is solid" {
  set_time_limit(2m)
  (fade, first, second) = each((50, half_gold, quarter_gold), (20, (206, 170, 54), (167, 138, 48)))
  tab = open_faded(0)
  set_fade(tab, fade)
  settle(tab)
  expect color_at(tab, 400.0, 0.0) == gold
  expect error_at(tab, 200.0, 0.0, first) <= 3 and error_at(tab, 100.0, 0.0, second) <= 12
}

test "solid ink goes on fading at the same rate, far down a tunnel" {
  set_time_limit(3m)
  (scale, fade, deepest) = each((0.25, 30, 2), (0.5, 10, 4), (0.8, 5, 12), (0.8, 50, 12))
  tab = open_settled([Camera { scale, tilt: 90.0, fade }], [gold_dot(400.0, 0.0)])
  var place = point(400.0, 0.0), strength = 1.0, wrong = List<Int>()
  for generation in 1..=deepest {
    place = point(-place.y, place.x) * scale
    strength *= 1.0 - F64(fade) / 100.0
    if error_at(tab, place.x, place.y, gold_on_paper(strength)) > 3 { wrong.push(generation) }
  }

  expect wrong == []
}

test "an echo is faded by just the cameras on its way, and one with no fade doesn't restore it" {
  cameras = [Camera { x: -250.0 }, Camera { x: 250.0, fade: 50 }]
  tab = open_settled(cameras, [gold_dot(0.0, 400.0)])

  // From the left, a route's number in binary has a 1 for each pass through the faded camera.
  for generation, passes in ["0", "01", "0112", "01121223"] {
    width = 1000.0 / F64(passes.size)
    for route, digit in passes.bytes {
      x = width * (F64(route) + 0.5) - 500.0
      wanted = gold_on_paper(1.0 / F64(2.pow(digit - '0')))
      expect (generation, route, error_at(tab, x, 0.4 * width, wanted) <= 3)
        == (generation, route, true)
    }
  }
}

test "a fade works together with a tint" {
  camera = Camera { shift: :tint(:blue), amount: 100, fade: 50 }
  tab = open_settled([camera], [gold_dot(400.0, 0.0)])
  expect color_at(tab, 400.0, 0.0) == gold
  expect error_at(tab, 200.0, 0.0, (36, 102, 138)) <= 3
  expect error_at(tab, 100.0, 0.0, (24, 56, 79)) <= 12
}

test "a fade works together with a rainbow" {
  tab = open_settled([Camera { shift: :rainbow, amount: 90, fade: 50 }], [gold_dot(400.0, 0.0)])

  // With no fade it's (74, 233, 134).
  expect error_at(tab, 200.0, 0.0, (43, 122, 77)) <= 3
}

test "what lies behind a faded echo shows through it" {
  cameras = [Camera { x: -100.0 }, Camera { x: 100.0, fade: 50 }]
  tab = open_settled(cameras, [dot(:pink, 0.0, 400.0), gold_dot(400.0, 400.0)])
  expect color_at(tab, -100.0, 200.0) == pink
  expect error_at(tab, 300.0, 200.0, half_gold) <= 3
  expect error_at(tab, 100.0, 200.0, (255, 145, 115)) <= 3
  tab.click("Put on top")
  settle(tab)
  expect color_at(tab, 100.0, 200.0) == gold
}

// How far red is above the paper's, added up across a line that runs down the page at x.
fn light_across(tab: BrowserTab, x: F64) -> Int {
  [x - 1.5, x - 0.5, x + 0.5, x + 1.5].sum(place => rgb_at(tab, place, 0.0).0 - 11)
}

test "the least fade leaves a line that's thinner than a pixel nearly as bright as it was" {
  line = Mark { ink: :gold, width: 2.0, points: [point(400.0, -400.0), point(400.0, 400.0)] }
  tab = open_settled([Camera {}], [line])
  unfaded = light_across(tab, 25.0)
  tab.close()
  faded = light_across(open_settled([Camera { fade: 1 }], [line]), 25.0)
  expect unfaded > 30 and unfaded * 3 / 4 < faded < unfaded
}

test "a whole drag of Fade is one step, and Undo gives the first picture in every pixel" {
  set_time_limit(2m)
  tab = open_faded(0)
  unfaded = fingerprint(tab)
  width = tab.bounding_box("Fade").width
  tab.point_at("Fade", 4.0, 8.0)
  tab.pointer_down()
  tab.point_at("Fade", 8.0 + 0.4 * (width - 16.0), 8.0)
  settle(tab)
  expect tab.value("Fade") == "20" and error_at(tab, 200.0, 0.0, (206, 170, 54)) <= 3
  tab.point_at("Fade", width, 8.0)
  tab.pointer_up()
  tab.click("Undo")
  settle(tab)
  expect fingerprint(tab) == unfaded and tab.is_disabled("Undo")
  tab.click("Redo")
  settle(tab)
  expect tab.value("Fade") == "50" and error_at(tab, 200.0, 0.0, half_gold) <= 3
}

test "a fade that's put back to 0 leaves no trace in any pixel" {
  set_time_limit(2m)
  tab = open_faded(0)
  unfaded = fingerprint(tab)
  for fade in [50, 0] {
    set_fade(tab, Fade(fade))
    settle(tab)
    expect (fingerprint(tab) == unfaded) == (fade == 0)
  }
}

test "on a paused page, each step fades all the echoes once more, as it would shift them" {
  set_time_limit(2m)
  earlier: Fade = each(0, 20)
  tab = open_faded(earlier)

  // After a change, the settled picture is a clean copy, and so has come from the draft.
  tab.click("Rainbow")
  tab.click("No shift")
  settle(tab)
  tab.click("Pause")
  set_fade(tab, 50)
  left = 1.0 - F64(earlier) / 100.0
  for strength in [left * left * left, left * left * 0.5, left * 0.25, 0.125] {
    wait(100ms)
    expect error_at(tab, 50.0, 0.0, gold_on_paper(strength)) <= 3
    tab.click("Step")
  }
}

test "a recent drawing keeps its fade, in its thumbnail and in every pixel, and no new camera has it" {
  set_time_limit(3m)
  tab = open_faded(0)
  set_fade(tab, 50)
  settle(tab)
  faded = fingerprint(tab)
  tab.click("Fern")
  for number in 1..=3 {
    tab.click("Camera {number}")
    expect tab.value("Fade") == "0"
  }

  tab.reload()
  wait(100ms)
  thumbnail = ".recent canvas"
  expect error_at(tab, 400.0, 0.0, gold_on_paper(1.0), canvas: thumbnail) == 0
  expect error_at(tab, 200.0, 0.0, half_gold, canvas: thumbnail) <= 3
  expect error_at(tab, 100.0, 0.0, quarter_gold, canvas: thumbnail) <= 12
  tab.click("Open recent drawing 1")
  settle(tab)
  expect tab.value("Fade") == "50" and fingerprint(tab) == faded
  tab.click("Add a camera")
  expect tab.value("Fade") == "0"
  tab.click("Camera 1")
  expect tab.value("Fade") == "50"
  tab.click("Shuffle the cameras")
  expect not saved_scene(tab).rig.has_fade()
}

test "a camera keeps its fade in another tab, through that tab's changes, and after a reload" {
  set_time_limit(2m)
  (tab, other) = (open_faded(0), open_tab("/"))
  set_fade(tab, 50)
  settle(other)
  expect other.value("Fade") == "50" and error_at(other, 200.0, 0.0, half_gold) <= 3
  other.click("Mirror")
  tab.reload()
  settle(tab)
  expect tab.value("Fade") == "50" and error_at(tab, -200.0, 0.0, half_gold) <= 3
}

const earlier_drawing =
  old_drawing([`{"ink":"gold","width":80,"points":[{"x":400,"y":0}],"stroke":1}`])

test "an earlier drawing has no fade, and one that's set while paused arrives with Play" {
  set_time_limit(2m)
  tab = open_stored(earlier_drawing)
  tab.type("Pace", "60")
  settle(tab)
  expect tab.texts(role(:alert)) == [] and tab.value("Fade") == "0"
  expect color_at(tab, 100.0, 0.0) == gold
  tab.click("Pause")
  set_fade(tab, 50)
  wait(500ms)
  expect color_at(tab, 200.0, 0.0) == gold
  tab.click("Play")
  settle(tab)
  expect error_at(tab, 200.0, 0.0, half_gold) <= 3
  expect is_as_replayed(tab)
}

test "an earlier row opens, and its cameras have no fade" {
  tab = open_faded(50)
  tab.store(:local, "recent", `{"drawings":[` + earlier_drawing + "]}")
  tab.reload()
  expect tab.texts(role(:alert)) == []
  tab.click("Open recent drawing 1")
  expect tab.value("Fade") == "0" and tab.count(css(".recent li")) == 2
}

test "faded cameras that overlap settle as a replay does, after a stroke and a change of fade" {
  set_time_limit(3m)
  cameras = [Camera { fade: 10 }, Camera { x: 20.0, tilt: 30.0, shift: :rainbow, amount: 60 }]
  tab = open_settled(cameras, [gold_dot(0.0, 0.0)])
  drag_along(tab, [(400.0, 0.0), (300.0, 90.0), (100.0, 60.0)])
  set_fade(tab, 30)
  settle(tab)
  expect is_as_replayed(tab)
}

test "a mark in a faded echo has a solid stand-in, and fades when its echo arrives" {
  tab = open_faded(50)
  for button in ["Pause", "Bold"] { tab.click(button) }
  drag_along(tab, [(0.0, 200.0)])
  set_fade(tab, 20)
  wait(40ms)
  expect color_at(tab, 0.0, 200.0) == pink and color_at(tab, 0.0, 400.0) == pink
  tab.click("Step")
  wait(40ms)
  expect error_at(tab, 0.0, 200.0, (206, 65, 138)) <= 3
}

test "a faded echo can be erased, even before a new fade has reached it" {
  set_time_limit(2m)
  tab = open_settled([Camera { fade: 50 }], [gold_dot(400.0, 0.0), dot(:pink, -400.0, 0.0)])
  tab.click("Pause")
  set_fade(tab, 40)
  erase_at(tab, -100.0, 0.0)
  expect saved_scene(tab).marks == [gold_dot(400.0, 0.0)]

  // As after Undo, the other echoes are regrown through the camera as it is now.
  wait(300ms)
  expect error_at(tab, 100.0, 0.0, gold_on_paper(0.36)) <= 3
  expect color_at(tab, -100.0, 0.0) == paper
}

test "a dot in a faded tunnel is traced no further than a quarter of its strength, and shows" {
  set_time_limit(3m)
  (fade, x, echo, original, width, color) = each(
    (50, 250.0, "generation 2, at 83%", point(238.0, -186.0), 21.7, quarter_gold),
    (20, 60.0, "generation 6, at 57%", point(-43.0, -97.0), 31.7, (75, 62, 31)),
    (0, 250.0, "generation 8, at 47%", point(-469.0, -250.0), 38.3, (255, 210, 63)),
  )
  tab = open_with([Camera { scale: 0.91, tilt: 19.0, fade: Fade(fade) }])
  for button in ["Bold", "Gold ink"] { tab.click(button) }
  drag_along(tab, [(x, 0.0)])
  expect hint(tab) == "You're inside an echo: {echo} size. The ring marks the original."
  [mark] = saved_scene(tab).marks else panic("there should be one mark")
  expect distance(mark.points[0], original) < 1.0 and mark.width.is_near(width, 0.1)
  ring =
    ["cx", "cy"].map(name => tab.attribute(css(".way-back .original"), name)?.to_float() else 0.0)
  expect distance(point(ring[0], ring[1]), original) < 1.0
  tab.type("Pace", "60")
  settle(tab)
  expect error_at(tab, x, 0.0, color) <= 12
  erase_at(tab, x, 0.0)
  expect saved_scene(tab).marks == []
}

test "whatever the fade, a dot comes back to the pointer, however deep in a tunnel it's drawn" {
  set_time_limit(5m)
  tab = open_with([])
  for button in ["Gold ink", "Pause"] { tab.click(button) }
  var faint = List<Text>()
  for (scale, fade) in [(0.95, 2), (0.95, 13), (0.9, 5), (0.8, 37), (0.6, 24), (0.3, 50)] {
    camera = Camera { scale, tilt: 19.0, fade: Fade(fade) }
    tab.store(:local, "scene", json.encode(Scene { rig: Rig.of([camera]) }))
    dots = [("Fine", 20.0, 0.0), ("Medium", -60.0, 0.0), ("Bold", 0.0, 110.0)]
    for (nib, x, y) in dots {
      tab.click(nib)
      drag_along(tab, [(x, y)])
    }

    // After a replay there's no stand-in, so only the camera can put ink there.
    for key in ["r", "p"] { tab.press(key) }
    tab.type("Pace", "60")
    wait(1100ms)
    tab.click("Pause")

    // A small dot blurs as well as fading, so it may have well under a quarter of its strength.
    for (nib, x, y) in dots {
      (red, _, _) = rgb_at(tab, x, y)
      if red < gold_on_paper(0.1).0 { faint.push("{scale}, {fade}, {nib}: {red}") }
    }
  }

  expect faint == []
}
