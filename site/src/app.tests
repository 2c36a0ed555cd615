import test_tabs { open_tab, wait }

import ./helpers { color_at, gold, paper }

with test_tabs

test "the page opens on a star, whose echoes then grow" {
  tab = open_tab("/")
  wait(50ms)
  expect color_at(tab, 294.0, -480.0) == gold and color_at(tab, 395.0, -326.0) == paper
  wait(100ms)
  expect color_at(tab, 395.0, -326.0) != paper
}
