import test_tabs { BrowserTab, wait }

import ./camera { Camera }
import ./helpers { color_at, drag_along, gold, open_with, paper, pink, rgb_at }
import ./plane { Point, point }
import ./scene { Mark }
import ./suggestions { random_rig }
import ./trace { trace }

with test_tabs

test "the ink and the width apply to the next stroke, and not to earlier ones" {
  tab = open_with([])
  drag_along(tab, [(0.0, 0.0), (100.0, 0.0)])
  tab.click("Gold ink")
  tab.click("Bold")
  drag_along(tab, [(0.0, 100.0), (100.0, 100.0)])
  expect color_at(tab, 50.0, 0.0) == pink and color_at(tab, 50.0, 7.0) == paper
  expect color_at(tab, 50.0, 107.0) == gold and color_at(tab, 50.0, 112.0) == paper
  expect tab.attribute("Gold ink", "aria-pressed") == "true"
}

test "a mark that's drawn over an echo is its own original" {
  tab = open_with([Camera { scale: 0.5 }])
  tab.click("Draw inside echoes")
  drag_along(tab, [(200.0, -50.0), (200.0, 50.0)])
  wait(300ms)
  expect [400.0, 200.0, 100.0].map(x => color_at(tab, x, 0.0)) == [paper, pink, pink]
}

// How much of the way from the paper to pink a place is, or 0 if its ink isn't pink. Pink adds 244
// to the paper's red, 69 to its green and 147 to its blue.
fn pinkness(tab: BrowserTab, place: Point) -> F64 {
  (red, green, blue) = rgb_at(tab, place.x, place.y)
  (r, g, b) = (F64(red - 11), F64(green - 10), F64(blue - 20))
  if g <= 0.4 * r and 0.45 * r <= b <= 0.7 * r { r / 244.0 } else { 0.0 }
}

test "fine dots deep in the largest camera stay visible, and their echoes pink" {
  set_time_limit(3m)
  camera = Camera { scale: 0.95, tilt: 7.0 }
  tab = open_with([camera])
  tab.type("Pace", "60")
  tab.click("Fine")
  for x in [40.0, -100.0] { drag_along(tab, [(x, 0.0)]) }
  wait(1500ms)
  for x in [40.0, -100.0] {
    var echo = point(x, 0.0)
    expect pinkness(tab, echo) > 0.33
    for _ in 0..12 { echo = camera.lens().show(echo) }
    expect pinkness(tab, echo) > 0.1
  }
}

test "a line can still be seen in an echo where it's a quarter of a pixel wide" {
  line = Mark { ink: :pink, width: 4.0, points: [point(408.0, -300.0), point(408.0, 300.0)] }
  tab = open_with([Camera { scale: 0.5 }], marks: [line])
  wait(500ms)

  // With one coat it would be only a quarter as bright as its ink.
  expect pinkness(tab, point(25.5, 0.0)) > 0.35
}

test "with shuffled cameras, a fine dot in each comes back to the pointer" {
  set_time_limit(3m)
  (seed, cameras) = each((2, 1), (4, 2), (0, 3), (10, 4))
  rig = random_rig(seed)
  expect rig.mounts.size == cameras
  tab = open_with(rig.mounts.map(mount => Camera { ..mount.camera, shift: :unchanged }))
  places = rig.lenses().map(lens => lens.show(lens.center) * 0.9)
  tab.click("Fine")
  tab.click("Pause")
  for place in places { drag_along(tab, [(place.x, place.y)]) }

  // After a replay there's no stand-in, so only the cameras can put ink there.
  generations = places.map(place => trace(rig.lenses(), place).route.size).max() else 0
  tab.click("Replay")
  expect places.all(place => pinkness(tab, place) == 0.0)
  for _ in 0..generations { tab.press("s") }
  wait(17ms * (generations + 2))
  expect places.all(place => pinkness(tab, place) > 0.25)
}
