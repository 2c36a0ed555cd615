import test_tabs { wait }

import ./helpers { color_at, drag_along, open_with, paper, pink, saved_scene }

with test_tabs

test "each button opens its own scene" {
  tab = open_with([])
  for preset in Preset.all {
    tab.click(preset.label)
    expect saved_scene(tab) == preset.scene()
  }
}

expect Preset.all.all(preset => not preset.scene().rig.has_fade())

test "a scene replaces the drawing, and one Undo brings that back even after a double click" {
  tab = open_with([])
  drag_along(tab, [(-400.0, -400.0)])
  tab.double_click("Triangle")
  wait(40ms)
  expect color_at(tab, -400.0, -400.0) == paper and color_at(tab, 126.0, 133.0) == "#fff6e8"
  tab.click("Undo")
  wait(40ms)
  expect color_at(tab, -400.0, -400.0) == pink and color_at(tab, 126.0, 133.0) == paper
}

test "a drawing that Fern or Clear replaced can be had back after a reload" {
  tab = open_with([])
  drag_along(tab, [(400.0, 0.0)])
  drawing = saved_scene(tab)
  tab.click(each("Fern", "Clear the marks"))
  tab.reload()
  tab.click("Open recent drawing 1")
  expect saved_scene(tab) == drawing
}
