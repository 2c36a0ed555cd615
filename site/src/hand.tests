import test_tabs { css, wait }

import ./camera { Camera }
import ./helpers {
  color_at, drag_along, gold, gold_dot, hold_along, open_with, paper, pink, point_at, saved_scene,
}

with test_tabs

test "a stroke is echoed by the camera, and stops when the pointer is lifted" {
  tab = open_with([Camera { scale: 0.5 }])
  drag_along(tab, [(400.0, -200.0), (400.0, 200.0)])
  point_at(tab, 400.0, 400.0)
  wait(2s)
  expect color_at(tab, 400.0, 100.0) == pink and color_at(tab, 200.0, 50.0) == pink
  expect color_at(tab, 400.0, 300.0) == paper and color_at(tab, 200.0, 150.0) == paper
}

test "a stroke in a tilted, mirrored echo stays under the pointer, and has an original" {
  tab = open_with([Camera { x: 100.0, y: 50.0, scale: 0.5, tilt: 90.0, is_mirrored: true }])
  drag_along(tab, [(0.0, -150.0), (100.0, -150.0)])
  wait(2s)
  expect color_at(tab, 50.0, -150.0) == pink and color_at(tab, 400.0, 100.0) == pink
  expect color_at(tab, -400.0, 100.0) == paper
}

test "where two cameras overlap, a mark is traced through the top one" {
  tab = open_with([Camera { x: -100.0, scale: 0.25 }, Camera { x: 100.0, scale: 0.25 }])
  drag_along(tab, [(0.0, 40.0), (0.0, 60.0)])
  wait(2s)
  expect color_at(tab, 0.0, 50.0) == pink
  expect color_at(tab, -400.0, 200.0) == pink and color_at(tab, 400.0, 200.0) == paper
}

test "a click makes a dot, and a right click doesn't" {
  tab = open_with([])
  tab.right_click(css(".stage"))
  drag_along(tab, [(100.0, 100.0)])
  expect color_at(tab, 100.0, 100.0) == pink and color_at(tab, 0.0, 0.0) == paper
}

test "a second finger neither draws nor ends the first one's stroke" {
  (tab, stage) = (open_with([]), css(".stage"))
  tab.finger_down(stage, 100.0, 100.0)
  tab.finger_down(stage, 500.0, 500.0, finger: 2)
  tab.finger_move(stage, 550.0, 500.0, finger: 2)
  tab.finger_up(finger: 2)
  tab.finger_move(stage, 500.0, 100.0)
  tab.finger_up()
  [mark] = saved_scene(tab).marks else panic("there should be one mark")
  expect mark.points.all(place => place.y < -300.0) and mark.points.any(place => place.x > 100.0)
}

test "a touch that's interrupted keeps what it drew, and the next one draws too" {
  (tab, stage) = (open_with([]), css(".stage"))
  tab.finger_down(stage, 100.0, 100.0)
  tab.finger_move(stage, 200.0, 100.0)
  tab.cancel_touch()
  tab.tap(stage)
  expect saved_scene(tab).marks.size == 2
}

test "aiming moves a camera by its body, and shrinks and tilts it by its edge, without drawing" {
  tab = open_with([Camera { scale: 0.5 }], marks: [gold_dot(400.0, 0.0)])
  tab.click("Aim")
  drag_along(tab, [(100.0, 100.0), (50.0, 120.0), (0.0, 150.0)])
  drag_along(tab, [(150.0, 50.0), (50.0, 150.0), (-100.0, 175.0)])
  expect tab.texts(css(".rig .reading")) == ["25%", "90°", "-100", "50", "0%"]
  expect color_at(tab, -100.0, 150.0) == gold and saved_scene(tab).marks.size == 1
  tab.click("Undo")
  expect tab.texts(css(".rig .reading")) == ["50%", "0°", "-100", "50", "0%"]
}

test "dragging a pin selects its camera, and steers its tunnel" {
  tab = open_with([Camera { x: 200.0 }, Camera { scale: 0.8, tilt: 30.0 }])
  tab.click("Aim")
  drag_along(tab, [(0.0, -35.0), (-200.0, 65.0)])
  expect tab.texts(css("#hint")) == ["Camera 2's tunnel ends here. Drag the pin to steer it."]
  expect tab.attribute(css(".pin.selected"), "transform") == "translate(-200.0,100.0)"
}

test "in a narrow window, a pin can be dragged by the top of its head" {
  tab = open_with([Camera {}])
  tab.resize(560, 900)
  tab.click("Aim")
  drag_along(tab, [(0.0, -70.0), (100.0, -70.0)])
  expect tab.attribute(css(".pin"), "transform") == "translate(100.0,0.0)"
}

test "a pin can be dragged by any side, wherever and however large it's drawn" {
  set_time_limit(3m)
  var missed = List<Text>()

  // The second pin's head is off the top of the page.
  tab = open_with([Camera {}, Camera { x: 100.0, y: -245.0 }])
  tab.set_frame_rate(2)
  tab.click("Aim")
  for (width, height, pin) in [
    (320, 700, 0), (560, 900, 0), (560, 900, 1), (800, 1000, 1), (1280, 800, 0), (2560, 1600, 0),
  ] {
    tab.resize(width, height)
    (box, stage) = (tab.bounding_boxes(css(".pin path"))[pin], tab.bounding_box(css(".stage")))
    app = tab.bounding_box(css(".app"))
    for (across, down) in [(0.5, 0.06), (0.1, 0.27), (0.9, 0.27), (0.5, 0.9)] {
      (x, y) = (box.x + across * box.width - app.x, box.y + down * box.height - app.y)
      tab.point_at(css(".app"), x, y)
      tab.pointer_down()
      tab.point_at(css(".app"), x + stage.width / 10.0, y)
      tab.pointer_up()
      end = saved_scene(tab).rig.lenses()[pin].pin()
      if not end.x.is_near(100.0 + 200.0 * F64(pin), 1.0) {
        missed.push("{width}, pin {pin + 1}: {across} {down}")
      }

      tab.press("ctrl+z")
    }
  }

  expect missed == []
}

test "a new camera is ready to aim, and choosing an ink goes back to drawing" {
  tab = open_with([])
  tab.click("Add a camera")
  drag_along(tab, [(100.0, 100.0), (150.0, 100.0)])
  tab.click("Gold ink")
  drag_along(tab, [(100.0, 100.0)])
  expect tab.value("Across") == "50" and saved_scene(tab).marks.size == 1
}

test "leaving the window ends a stroke and saves it" {
  tab = open_with([])
  hold_along(tab, [(0.0, 0.0), (100.0, 0.0)])
  expect saved_scene(tab).marks == []

  // A tab that's hidden loses the focus.
  tab.hide()
  [line] = saved_scene(tab).marks else panic("there should be one mark")
  expect line.points.map(place => place.x.round()) == [0.0, 100.0]
  tab.show()
  point_at(tab, 200.0, 0.0)
  tab.pointer_up()
  wait(40ms)
  expect color_at(tab, 50.0, 0.0) == pink and color_at(tab, 150.0, 0.0) == paper
  expect saved_scene(tab).marks == [line]
}

test "a line gets to the end of a quick move, whether the pointer rests there or lets go at once" {
  tab = open_with([])
  hold_along(tab, [(0.0, 0.0), (100.0, 0.0), (200.0, 0.0)])
  expect color_at(tab, 200.0, 0.0) == pink
  for x in [300.0, 400.0] { point_at(tab, x, 0.0) }
  tab.pointer_up()
  expect saved_scene(tab).marks.map(mark => mark.points.last()?.x.round()) == [some(400.0)]
}
