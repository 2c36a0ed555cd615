import json

import ./helpers { gold_dot }

fn scene_of(strokes: [Int?]) -> Scene {
  Scene { rig: Rig.of([]), marks: strokes.map(stroke => Mark { ..gold_dot(0.0, 0.0), stroke }) }
}

test "a stroke whose number has been taken gets a new one, for all of its marks" {
  var scene = scene_of([1, none, 4])
  scene.add_stroke(scene_of([4, 4]).marks, 4)
  expect scene == scene_of([1, none, 4, 5, 5])
}

test "renumbering closes the gaps, and neither joins strokes nor splits them" {
  expect scene_of([none, 3, 3, none, 7, 8, 8]).renumbered() == scene_of([none, 1, 1, none, 2, 3, 3])
}

test "a mark that was saved with no number opens, and takes no more room when it's saved again" {
  text = `{"ink":"gold","width":80,"points":[{"x":400,"y":0}]}`
  expect json.decode<Mark>(text) == gold_dot(400.0, 0.0)
  expect json.encode(gold_dot(400.0, 0.0)) == text
}

test "erasing by any mark takes its whole stroke, and a mark with no number goes alone" {
  (chosen, left) = each((0, "1102"), (1, "002"), (2, "002"), (4, "0110"))
  var scene = scene_of([none, 1, 1, none, 2])
  scene.erase(chosen)
  expect scene.marks.map(mark => "{mark.stroke else 0}").join("") == left
}

test "recoloring by any mark changes its whole stroke, and a mark with no number alone" {
  (chosen, inks) = each((0, "blue gold gold gold"), (2, "gold blue blue gold"))
  var scene = scene_of([none, 1, 1, none])
  scene.recolor(chosen, :blue)
  expect scene.marks.map(mark => mark.ink.name).join(" ") == inks
}
