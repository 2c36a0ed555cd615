// A scene is all that a person has made: the original marks, and the cameras that echo them.
import json { Json }

import ./colors { Ink }
import ./plane { Point }
import ./rig { Rig }

// A line through one point or more. The marks of one stroke share a number, which they keep when
// other strokes are erased. A mark that has none is a stroke by itself.
pub data Mark is Json { ink: Ink, width: F64, points: List<Point>, stroke: Int? = none }

// A border round the page echoes as a mark does, and so shows where each echo is.
pub data Scene is Json { rig: Rig, marks: List<Mark> = [], has_border: Bool = false }

pub fn Scene.next_stroke(self) -> Int {
  claim every mark in @marks {
    if mark.stroke is some(number) { number < result }
  }

  var next = 1
  for mark in @marks {
    if mark.stroke is some(number) { next = max(next, number + 1) }
  }

  next
}

// The marks get a later number than `wanted` if another tab has used that meanwhile.
pub fn Scene.add_stroke(edit self, marks: [Mark], wanted: Int) {
  // The new marks are one stroke, and no earlier mark is part of it.
  spec earlier = old @marks.size
  claim @marks.size == earlier + marks.size and identical(@marks[..earlier], old @marks)
  claim every added in earlier..@marks.size {
    every other in 0..@marks.size { @are_one_stroke(added, other) == (other >= earlier) }
  }

  number = max(wanted, @next_stroke())
  @marks.extend(marks.map(mark => Mark { ..mark, stroke: number }))
}

spec fn Scene.are_one_stroke(self, first: Size, second: Size) -> Bool {
  require first < @marks.size and second < @marks.size

  first == second
    or (@marks[first].stroke is not none and @marks[first].stroke == @marks[second].stroke)
}

// The marks of the stroke that the chosen one is part of.
pub fn Scene.stroke_at(self, chosen: Size) -> List<Mark> {
  require chosen < @marks.size
  claim every index, mark in @marks {
    if @are_one_stroke(chosen, index) {
      any found in result { identical(found, mark) }
    }
  }

  claim every found in result {
    any index, mark in @marks { identical(found, mark) and @are_one_stroke(chosen, index) }
  }

  number = @marks[chosen].stroke else return [@marks[chosen]]
  @marks.filter(mark => mark.stroke == number)
}

// Removes the stroke that the chosen mark is part of.
pub fn Scene.erase(edit self, chosen: Size) {
  require chosen < @marks.size

  // All of that stroke goes, and the other marks stay as they were, in their order.
  spec before = old @marks
  claim if before[chosen].stroke is some(number) {
    identical(@marks, before.filter(mark => mark.stroke != number))
  } else {
    identical(@marks, before[..chosen] + before[chosen + 1..])
  }

  claim identical(@rig, old @rig) and @has_border == old @has_border

  // No mark of another stroke is lost.
  claim every index, mark in before {
    (old self).are_one_stroke(chosen, index) or any kept in @marks { identical(kept, mark) }
  }

  if @marks[chosen].stroke is some(number) {
    @marks.retain(mark => mark.stroke != number)
  } else {
    _ = @marks.remove(chosen)
  }
}

// Gives an ink to the stroke that the chosen mark is part of.
pub fn Scene.recolor(edit self, chosen: Size, ink: Ink) {
  require chosen < @marks.size

  // All of that stroke takes the ink, and nothing else changes.
  claim @marks.size == old @marks.size
  claim every index, mark in old @marks {
    if (old self).are_one_stroke(chosen, index) {
      identical(@marks[index], Mark { ..mark, ink })
    } else {
      identical(@marks[index], mark)
    }
  }

  claim identical(@rig, old @rig) and @has_border == old @has_border

  stroke = copy @marks[chosen].stroke
  for index in 0..@marks.size {
    if index == chosen or (stroke is not none and @marks[index].stroke == stroke) {
      @marks[index].ink = ink
    }
  }
}

// Where each numbered stroke's first mark is.
pub fn Scene.stroke_starts(self) -> Map<Int, Int> {
  var starts = Map<Int, Int>()
  for index, mark in reverse @marks {
    if mark.stroke is some(number) { starts[number] = index }
  }

  starts
}

// With its strokes numbered from 1, a drawing shows no sign of any that were erased from it.
pub fn Scene.renumbered(self) -> Scene {
  var numbers = Map<Int, Int>(), marks = copy @marks
  for edit mark in marks {
    earlier = mark.stroke else continue
    next = numbers.size + 1
    mark.stroke = numbers.get_or_insert(earlier, next)
  }

  Scene { ..self, marks }
}
