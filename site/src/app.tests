import test_tabs { open_tab, wait }

import ./helpers { color_at, gold, paper }

with test_tabs

test "the page opens on a mark, whose echoes then grow" {
  tab = open_tab("/")
  wait(50ms)
  expect color_at(tab, 412.0, -300.0) == gold
  expect color_at(tab, 467.0, -76.0) == paper
  wait(200ms)
  expect color_at(tab, 467.0, -76.0) != paper
}
