import test_tabs { css, wait }

import ./camera { Camera }
import ./helpers { color_at, gold, gold_dot, open_with, paper }

with test_tabs

test "generations pass at the chosen pace, stop for a pause, and then settle" {
  tab = open_with([Camera { scale: 0.5 }], marks: [gold_dot(400.0, 0.0)])
  tab.type("Pace", "2")
  tab.click("Replay")
  wait(1250ms)
  expect tab.texts(css("#generation")) == ["Generation 2"]
  tab.click("Pause")
  wait(2s)
  expect tab.texts(css("#generation")) == ["Paused at generation 2"]
  expect color_at(tab, 100.0, 0.0) == gold and color_at(tab, 50.0, 0.0) == paper

  tab.type("Pace", "30")
  tab.click("Play")
  wait(1s)
  expect tab.texts(css("#generation")) == ["Settled at generation 11"] and tab.is_disabled("Step")
}

test "with no cameras, it says why nothing echoes" {
  expect open_with([]).texts(css("#generation")) == ["No cameras, so no echoes"]
}
