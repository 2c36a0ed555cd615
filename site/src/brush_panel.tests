import test_tabs { wait }

import ./camera { Camera }
import ./helpers { color_at, drag_along, gold, open_with, paper, pink }

with test_tabs

test "the ink and the width apply to the next stroke, and not to earlier ones" {
  tab = open_with([])
  drag_along(tab, [(0.0, 0.0), (100.0, 0.0)])
  tab.click("Gold ink")
  tab.click("Bold")
  drag_along(tab, [(0.0, 100.0), (100.0, 100.0)])
  expect color_at(tab, 50.0, 0.0) == pink and color_at(tab, 50.0, 7.0) == paper
  expect color_at(tab, 50.0, 107.0) == gold and color_at(tab, 50.0, 112.0) == paper
  expect tab.attribute("Gold ink", "aria-pressed") == "true"
}

test "a mark that's drawn over an echo is its own original" {
  tab = open_with([Camera { scale: 0.5 }])
  tab.click("Draw inside echoes")
  drag_along(tab, [(200.0, -50.0), (200.0, 50.0)])
  wait(300ms)
  expect [400.0, 200.0, 100.0].map(x => color_at(tab, x, 0.0)) == [paper, pink, pink]
}
