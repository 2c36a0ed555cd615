import test_tabs { open_blank_tab, open_tab, role, wait }

import ./helpers { color_at, drag_along, open_with, pink, saved_scene }

with test_tabs

test "a drawing is still there after a reload" {
  tab = open_with([])
  drag_along(tab, [(0.0, 0.0), (100.0, 0.0)])
  tab.reload()
  wait(100ms)
  expect color_at(tab, 50.0, 0.0) == pink
}

test "two tabs add to the same drawing" {
  first = open_with([])
  second = open_tab("/")
  drag_along(first, [(0.0, 0.0), (100.0, 0.0)])
  drag_along(second, [(0.0, 200.0), (100.0, 200.0)])
  wait(100ms)
  expect color_at(first, 50.0, 200.0) == pink and color_at(second, 50.0, 0.0) == pink
  expect saved_scene(first).marks.size == 2
}

test "a saved camera that doesn't shrink is refused" {
  (scale, cameras) = each((0.9, "1 camera"), (1.0, "2 cameras"))
  tab = open_blank_tab()
  tab.store(
    :local,
    "scene",
    `{"rig":{"mounts":[{"number":1,"camera":{"scale":` + "{scale}" + `}}]}}`,
  )
  tab.visit("/")
  expect tab.is_visible(role(:img, "The page, echoed by {cameras}"))
}
