// Keeps track of how long each mark has been echoing, so that a paused picture can be grown again
// as it was. It remembers marks that were taken away too, since Undo or Redo can bring them back.
import ./scene { Scene }
import ./stroke { Dash }

type Drawn { dash: Dash, born: Int }

pub type Ages {
  // The generations since the echoes were wiped, which is the age of any mark from before then.
  pub readonly oldest: Int = 0,
  drawn: List<Drawn> = [],
}

pub fn Ages.new() -> Ages { Ages {} }

pub fn Ages.note(edit self, dash: Dash) { @drawn.push(Drawn { dash, born: @oldest }) }

pub fn Ages.pass_generation(edit self) { @oldest += 1 }

// Once every mark has all of its echoes, it doesn't matter which came first.
pub fn Ages.even_out(edit self) { @drawn.clear() }

// The age of each of a scene's marks, which is counted from when it was begun.
pub fn Ages.of_marks(self, scene: Scene) -> List<Int> {
  var ages = List.filled(scene.marks.size, @oldest)
  for drawn in @drawn {
    if drawn.dash.start == 0 and drawn.dash.is_in(scene) {
      ages[drawn.dash.mark] = @oldest - drawn.born
    }
  }

  ages
}

// The scene's dashes that are still on their way to the pointer, with the generations left to go.
pub fn Ages.wet_ink(self, scene: Scene) -> List<Dash> {
  lenses = scene.rig.lenses()
  @drawn.filter_map(drawn => {
    left = drawn.dash.generations - (@oldest - drawn.born)
    if left <= 0 or not drawn.dash.arrives_through(lenses) or not drawn.dash.is_in(scene) {
      return none
    }

    some(Dash { ..drawn.dash, generations: left })
  })
}
