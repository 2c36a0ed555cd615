import test_tabs { css }

import ./camera { Camera }
import ./helpers { open_with, point_at }

with test_tabs

test "the frame is round the camera, and the pin is where its tunnel ends" {
  tab = open_with([Camera { x: 100.0, y: 50.0, scale: 0.5 }])
  expect tab.attribute(css(".frame polygon"), "points")
    == "-150.0,-200.0 350.0,-200.0 350.0,300.0 -150.0,300.0"
  expect tab.attribute(css(".pin"), "transform") == "translate(200.0,100.0)"
  tab.type("Tilt", "90")
  expect tab.attribute(css(".pin"), "transform") == "translate(60.0,80.0)"
}

test "pointing into an echo shows the way back to the original" {
  tab = open_with([Camera { x: 100.0, y: 50.0, scale: 0.5 }])
  point_at(tab, 125.0, 125.0)
  expect tab.attribute(css(".way-back polyline"), "points")
    == "-400.0,300.0 -100.0,200.0 50.0,150.0 125.0,125.0"
  expect tab.attribute(css(".way-back polygon"), "points")
    == "112.5,25.0 237.5,25.0 237.5,150.0 112.5,150.0"
  expect tab.has_text(css("#hint"), "generation 3, at 13% size")

  point_at(tab, -400.0, 0.0)
  expect tab.texts(css("#hint")) == ["You're on the original page."]
  point_at(tab, 125.0, 125.0)
  tab.hover("Replay")
  expect tab.count(css(".way-back")) == 0
}

test "the page says so when a tunnel ends off it" {
  tab = open_with([Camera { x: 240.0, scale: 0.5 }])
  expect tab.count(css(".pin")) == 1 and not tab.has_text(css(".rig"), "ends off the page")
  tab.type("Across", "260")
  expect tab.count(css(".pin")) == 0 and tab.has_text(css(".rig"), "ends off the page")
}
