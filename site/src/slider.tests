import test_tabs { BrowserTab }

import ./camera { Camera }
import ./helpers { drag_along, open_with, saved_scene }

with test_tabs

type Slide = held_key | held_key_and_tab | drag | drag_and_back

// Each begins with the thumb at the left end.
fn Slide.perform(self, tab: BrowserTab, slider: Str) {
  if self is :held_key | :held_key_and_tab {
    tab.focus(slider)
    tab.key_down("right")
    for _ in 0..2 { tab.key_repeat("right") }
    if self is :held_key_and_tab { tab.press("tab") }
    tab.key_up("right")
  } else {
    tab.point_at(slider, 4.0, 8.0)
    tab.pointer_down()
    for x in [40.0, if self is :drag { 80.0 } else { -10.0 }] { tab.point_at(slider, x, 8.0) }
    tab.pointer_up()
  }
}

test "however a camera's slider is moved, that's saved when it ends, as one step to undo" {
  set_time_limit(3m)

  // A slider rounds what it shows, so it changes this camera even if it ends where it began.
  camera = Camera { x: -499.8, y: -499.8, scale: 0.102, tilt: -179.8, shift: :rainbow, amount: 1 }
  tab = open_with([camera])
  tab.set_frame_rate(2)
  start = saved_scene(tab)
  var wrong = List<Text>()
  for slider in ["Size", "Tilt", "Across", "Down", "Amount", "Fade"] {
    for slide in Slide.all {
      slide.perform(tab, slider)
      changes_nothing = slider is "Amount" | "Fade" and slide is :drag_and_back
      if (saved_scene(tab) == start) != changes_nothing {
        wrong.push("{slider} {slide.name}: saving")
      }

      tab.press("ctrl+z")
      if saved_scene(tab) != start { wrong.push("{slider} {slide.name}: Undo") }
      for _ in 0..2 { tab.press("ctrl+z") }
    }
  }

  expect wrong == []
}

test "a stroke goes on after it has taken the focus from a slider" {
  tab = open_with([Camera {}])
  tab.press_in("Tilt", "right")
  drag_along(tab, [(400.0, 0.0), (400.0, 50.0), (400.0, 100.0)])
  expect saved_scene(tab).marks.map(mark => mark.points.size) == [3]
}
