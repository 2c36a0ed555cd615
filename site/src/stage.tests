import test_tabs { wait }

import ./camera { Camera }
import ./helpers { color_at, open_with, paper, pink }

with test_tabs

test "a line can be drawn inside an echo with only the keyboard" {
  tab = open_with([Camera { x: -200.0 }])
  for key in ["tab", "right", "space", "right", "right", "space", "right", "right"] {
    tab.press(key)
  }

  wait(300ms)
  expect [0.0, 20.0, 45.0, 440.0].map(x => color_at(tab, x, 0.0)) == [paper, pink, paper, pink]
}
