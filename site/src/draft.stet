// A draft grows a scene's echoes from nothing, out of sight, and then they replace the page's. It
// takes a frame for each generation, so that no frame is slower than usual.
import ./ages { Ages }
import ./scene { Mark, Scene }

pub type Draft {
  scene: Scene,
  ages: List<Int>,
  pub readonly generations: Int,
  pub readonly done: Int = 0,
}

// One generation of a draft. Its scene has just the marks that join the draft in that generation.
pub data DraftStep { scene: Scene, is_first: Bool, is_last: Bool }

pub fn Draft.new(scene: Scene, generations: Int) -> Draft {
  Draft { scene, ages: List.filled(scene.marks.size, generations), generations }
}

// Each piece of a mark gets no more generations of echoes than its age.
pub fn Draft.aged(scene: Scene, generations: Int, ages: Ages) -> Draft {
  pieces = ages.pieces(scene)
  Draft {
    scene: Scene { ..scene, marks: pieces.map(piece => piece.mark) },
    ages: pieces.map(piece => min(piece.age, generations)),
    generations,
  }
}

pub fn Draft.next_step(edit self) -> DraftStep {
  var marks = List<Mark>()
  for i, mark in @scene.marks {
    if @ages[i] == @generations - @done { marks.push(mark) }
  }

  is_first = @done == 0
  @done += 1
  DraftStep {
    scene: Scene { rig: @scene.rig, marks, has_border: is_first and @scene.has_border },
    is_first,
    is_last: @done >= @generations,
  }
}
