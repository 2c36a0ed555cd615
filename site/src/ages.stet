// Keeps track of how long each mark has been echoing, so that a paused picture can be grown again
// as it was. It remembers marks that were taken away too, since Undo or Redo can bring them back.
import ./scene { Mark, Scene }
import ./stroke { Dash }

type Drawn { dash: Dash, born: Int }

// Unlike the ages, this stays the same as generations pass.
pub type Births { drawn: List<Drawn> = [] }

// A part of a mark that has all been echoing for as many generations.
pub data Piece { mark: Mark, age: Int }

pub type Ages {
  // The generations since the echoes were wiped, which is the age of any mark from before then.
  pub readonly oldest: Int = 0,
  pub readonly births: Births = Births {},
  // A new stroke takes no lower number, so that it can't be mistaken for one that may come back.
  pub readonly next_stroke: Int = 1,
}

pub fn Ages.new() -> Ages { Ages {} }

pub fn Ages.note(edit self, dash: Dash) {
  @births.drawn.push(Drawn { dash, born: @oldest })
  if dash.original.stroke is some(number) { @next_stroke = max(@next_stroke, number + 1) }
}

pub fn Ages.pass_generation(edit self) { @oldest += 1 }

// Once every mark has all of its echoes, it doesn't matter which came first.
pub fn Ages.even_out(edit self) { @births.drawn.clear() }

// When each point was drawn, by the index of its mark and its own. Any other was there from the
// start.
pub fn Births.in_scene(self, scene: Scene) -> Map<(Int, Int), Int> {
  starts = scene.stroke_starts()
  var births = Map<(Int, Int), Int>()
  for drawn in @drawn {
    mark = drawn.dash.mark_in(scene, starts) else continue
    for at in drawn.dash.added { births[(mark, at)] = drawn.born }
  }

  births
}

// The scene's marks, cut wherever a generation passed while they were being drawn.
pub fn Ages.pieces(self, scene: Scene) -> List<Piece> {
  births = @births.in_scene(scene)
  var pieces = List<Piece>()
  for number, mark in scene.marks {
    for at, place in mark.points {
      age = @oldest - (births.get((number, at)) else 0)
      if at > 0 and pieces.last()?.age == age {
        pieces[pieces.size - 1].mark.points.push(place)
      } else {
        pieces.push(Piece { mark: Mark { ..mark, points: mark.points[max(at - 1, 0)..=at] }, age })
      }
    }
  }

  pieces
}

// The scene's dashes that are still on their way to the pointer, with the generations left to go.
pub fn Ages.stand_ins(self, scene: Scene) -> List<Dash> {
  (lenses, starts) = (scene.rig.lenses(), scene.stroke_starts())
  @births.drawn.filter_map(drawn => {
    left = drawn.dash.generations - (@oldest - drawn.born)
    if left <= 0 or not drawn.dash.arrives_through(lenses) { return none }
    ink = scene.marks[try drawn.dash.mark_in(scene, starts)].ink
    some(Dash { ..drawn.dash, echo: Mark { ..drawn.dash.echo, ink }, generations: left })
  })
}
