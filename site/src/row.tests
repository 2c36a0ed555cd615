import json

import ./camera { Camera }
import ./helpers { gold_dot }
import ./rig { Rig }

fn drawing(number: Int) -> Scene {
  Scene { rig: Rig.of([]), marks: [gold_dot(0.0, F64(number))] }
}

fn row_of(numbers: [Int]) -> List<Scene> {
  var row = Row()
  for number in numbers { row.put_first(drawing(number)) }
  row.drawings
}

test "the row keeps the newest three, newest first" {
  expect row_of([1, 2, 3, 4]) == [4, 3, 2].map(drawing)
}

test "a drawing that's already there moves to the front, and pushes nothing out" {
  expect row_of([1, 2, 3, 2]) == [2, 3, 1].map(drawing)
}

test "the same marks with other cameras, or a border, are another drawing" {
  var row = Row()
  row.put_first(drawing(1))
  row.put_first(Scene { ..drawing(1), has_border: true })
  row.put_first(Scene { ..drawing(1), rig: Rig.of([Camera {}]) })
  expect row.drawings.size == 3
}

test "a saved starting scene is only worth keeping once it has a mark of one's own" {
  for preset in Preset.all {
    var scene = json.decode<Scene>(json.encode(preset.scene()))
    scene.rig = Rig.of([Camera {}])
    scene.has_border = true
    expect not is_worth_keeping(scene)
    scene.marks.push(gold_dot(0.0, 0.0))
    expect is_worth_keeping(scene)
  }
}
