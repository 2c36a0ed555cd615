import test_tabs { css, wait }

import ./helpers {
  color_at, drag_along, error_at, gold, gold_dot, open_with, paper, pink, saved_scene, set_fade,
  settle,
}

with test_tabs

test "the sliders and Mirror move the echo, and leave nothing where it was" {
  tab = open_with([Camera { scale: 0.5 }], marks: [gold_dot(400.0, 0.0)])
  wait(200ms)
  for (slider, value) in [("Size", "25"), ("Tilt", "90"), ("Across", "-200"), ("Down", "50")] {
    tab.type(slider, value)
  }

  wait(60ms)
  expect tab.texts(css(".rig .reading")) == ["25%", "90°", "-200", "50", "0%"]
  expect color_at(tab, -200.0, 150.0) == gold and color_at(tab, 200.0, 0.0) == paper
  tab.click("Mirror")
  wait(60ms)
  expect color_at(tab, -200.0, -50.0) == gold and color_at(tab, -200.0, 150.0) == paper
}

test "a whole drag of Size is one step to undo, and stops short of the full page" {
  tab = open_with([Camera { scale: 0.5 }])
  tab.point_at("Size", 20.0, 8.0)
  tab.pointer_down()
  for x in [60.0, 100.0, 190.0] { tab.point_at("Size", x, 8.0) }
  tab.pointer_up()
  expect saved_scene(tab).rig.mounts[0].camera.scale == 0.95
  tab.click("Undo")
  expect tab.value("Size") == "50" and tab.is_disabled("Undo")
}

test "holding an arrow key on a slider doesn't push a cleared drawing out of Undo's reach" {
  set_time_limit(3m)
  tab = open_with([Camera {}], marks: [gold_dot(400.0, 0.0)])
  tab.set_frame_rate(2)
  tab.click("Clear the marks")
  tab.focus("Across")
  tab.key_down("right")
  for _ in 0..100 { tab.key_repeat("right") }
  tab.key_up("right")
  expect saved_scene(tab).rig.mounts[0].camera.x == 101.0
  for _ in 0..2 { tab.press("ctrl+z") }
  expect saved_scene(tab).marks == [gold_dot(400.0, 0.0)]
}

test "a color shift applies to the selected camera alone" {
  tab = open_with([Camera { x: -250.0 }, Camera { x: 250.0 }], marks: [gold_dot(0.0, 400.0)])
  tab.click("Camera 2")
  tab.click("Toward pink")
  tab.type("Amount", "100")
  wait(60ms)
  expect tab.texts(css("#shift")) == ["Color shift: toward pink"]
  expect color_at(tab, -250.0, 200.0) == gold and color_at(tab, 250.0, 200.0) == pink
}

test "Fade goes from 0 to 50, and comes after the color shift, whatever that is" {
  tab = open_with([Camera { fade: 20 }])
  for (shift, amount) in [("Rainbow", "Amount "), ("Toward blue", "Amount "), ("No shift", "")] {
    tab.click(shift)
    expect tab.texts(css(".rig .slider > :first-child")).join(" ")
      == "Size Tilt Across Down {amount}Fade"
    expect tab.texts(css(".rig .reading")).last() == "20%"
  }

  expect tab.bounding_box("Fade").y > tab.bounding_box("No shift").y
  for (key, fade) in [("right", 21), ("end", 50), ("right", 50), ("home", 0), ("left", 0)] {
    tab.press_in("Fade", key)
    expect saved_scene(tab).rig.mounts[0].camera == Camera { fade }
  }
}

test "a fade applies to the selected camera alone, and outlasts its other changes" {
  tab = open_with([Camera { x: -250.0 }, Camera { x: 250.0 }])
  tab.set_frame_rate(2)
  tab.type("Fade", "35")
  for slider in ["Size", "Tilt", "Across", "Down"] { tab.press_in(slider, "right") }
  for button in ["Mirror", "Rainbow", "Put on top", "Camera 2"] { tab.click(button) }
  expect tab.value("Fade") == "0"
  expect saved_scene(tab).rig.mounts.map(mount => (mount.number, mount.camera.fade))
    == [(2, 0), (1, 35)]
}

test "four cameras can be added, each in its own place, and no more" {
  tab = open_with([])
  for _ in 0..4 { tab.click("Add a camera") }
  expect tab.is_disabled("Add a camera") and tab.attribute("Camera 4", "aria-selected") == "true"
  expect Set.of(saved_scene(tab).rig.mounts.map(mount => "{mount.camera.x} {mount.camera.y}")).size
    == 4
}

test "removing the last camera removes its echoes" {
  tab = open_with([Camera { scale: 0.5 }], marks: [gold_dot(400.0, 0.0)])
  wait(200ms)
  tab.click("Remove")
  wait(40ms)
  expect color_at(tab, 400.0, 0.0) == gold and color_at(tab, 200.0, 0.0) == paper
  expect tab.has_text(css(".rig"), "Nothing is filming the page.")
}

test "a camera that's put on top is the one that's drawn inside" {
  tab = open_with([Camera { x: -100.0, scale: 0.25 }, Camera { x: 100.0, scale: 0.25 }])
  tab.click("Put on top")
  expect tab.is_disabled("On top")
  drag_along(tab, [(0.0, 40.0), (0.0, 60.0)])
  expect color_at(tab, 400.0, 200.0) == pink and color_at(tab, -400.0, 200.0) == paper
}

test "each shuffle gives other cameras, keeps the marks, and can be undone" {
  tab = open_with([Camera {}], marks: [gold_dot(400.0, 0.0)])
  tab.click("Shuffle the cameras")
  first = saved_scene(tab)
  tab.click("Shuffle the cameras")
  expect saved_scene(tab).rig != first.rig and saved_scene(tab).marks == [gold_dot(400.0, 0.0)]
  tab.click("Undo")
  expect saved_scene(tab) == first
}

test "Amount and Fade outlast No shift and a reload, and are saved under the keys they always had" {
  set_time_limit(2m)
  tab = open_with([Camera {}], marks: [gold_dot(400.0, 0.0)])
  tab.click("Toward blue")
  tab.type("Amount", "60")
  set_fade(tab, 20)
  tab.click("No shift")
  tab.reload()
  tab.click("Toward blue")
  expect tab.value("Amount") == "60" and tab.value("Fade") == "20"
  settle(tab)
  expect error_at(tab, 200.0, 0.0, (113, 162, 147)) <= 3
  expect error_at(tab, 100.0, 0.0, (63, 129, 151)) <= 3
  camera = `{"x":0,"y":0,"scale":0.5,"tilt":0,"is_mirrored":false,`
    + `"shift":{"tint":"blue"},"strength":60,"fade":20}`
  expect tab.stored(:local, "scene")?.contains(`"camera":` + camera) == true
}

test "the panel shows the top camera while the selected one is gone, and Add reuses its number" {
  tab = open_with([0.5, 0.4, 0.3].map(scale => Camera { scale }))
  tab.set_frame_rate(2)
  tab.click("Camera 2")
  for (button, number, size) in [("Remove", 3, "30"), ("Undo", 2, "40"), ("Redo", 3, "30")] {
    tab.click(button)
    expect tab.attribute("Camera {number}", "aria-selected") == "true" and tab.value("Size") == size
  }

  tab.click("Add a camera")
  expect saved_scene(tab).rig.mounts.map(mount => mount.number) == [1, 3, 2]
  expect tab.attribute("Camera 2", "aria-selected") == "true" and tab.is_disabled("On top")
  expect tab.attribute("Aim", "aria-pressed") == "true"
}
