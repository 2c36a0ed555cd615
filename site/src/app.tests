import test_tabs { becomes_true, open_tab, wait }

import ./helpers { color_at, gold, paper }

with test_tabs

test "the page opens on a star, whose echoes then grow" {
  tab = open_tab("/")
  wait(50ms)
  expect color_at(tab, 294.0, -480.0) == gold and color_at(tab, 395.0, -326.0) == paper
  wait(100ms)
  expect color_at(tab, 395.0, -326.0) != paper
}

test "the picture is saved as a PNG of the page" {
  tab = open_tab("/")
  wait(100ms)
  tab.click("Save a picture")
  expect becomes_true(1s, () => tab.downloads().size == 1)
  picture = tab.downloads()[0]
  expect picture.name == "feedback.png" and picture.body[1..4] == "PNG".bytes
  expect picture.body.be32(16) == 1000 and picture.body.be32(20) == 1000
}
