// A scene is all that a person has made: the original marks, and the cameras that echo them.
import json { Json }

import ./colors { Ink }
import ./plane { Point }
import ./rig { Rig }

// A line through one point or more. The marks of one stroke share a number, which they keep when
// other strokes are erased. A mark that has none is a stroke by itself.
pub data Mark is Json { ink: Ink, width: F64, points: List<Point>, stroke: Int? = none }

// A border round the page echoes as a mark does, and so shows where each echo is.
pub data Scene is Json { rig: Rig, marks: List<Mark> = [], has_border: Bool = false }

pub fn Scene.next_stroke(self) -> Int {
  claim every mark in @marks {
    if mark.stroke is some(number) { number < result }
  }

  var next = 1
  for mark in @marks {
    if mark.stroke is some(number) { next = max(next, number + 1) }
  }

  next
}

// The marks get a later number than `wanted` if another tab has used that meanwhile.
pub fn Scene.add_stroke(edit self, marks: [Mark], wanted: Int) {
  number = max(wanted, @next_stroke())
  @marks.extend(marks.map(mark => Mark { ..mark, stroke: number }))
}

// Where each numbered stroke's first mark is.
pub fn Scene.stroke_starts(self) -> Map<Int, Int> {
  var starts = Map<Int, Int>()
  for index, mark in reverse @marks {
    if mark.stroke is some(number) { starts[number] = index }
  }

  starts
}

// With its strokes numbered from 1, a drawing shows no sign of any that were erased from it.
pub fn Scene.renumbered(self) -> Scene {
  var numbers = Map<Int, Int>(), marks = copy @marks
  for edit mark in marks {
    earlier = mark.stroke else continue
    next = numbers.size + 1
    mark.stroke = numbers.get_or_insert(earlier, next)
  }

  Scene { ..self, marks }
}
