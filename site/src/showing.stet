// Follows the work that's done to the canvas, to know which echoes are on show. The scene can't
// tell that, since the echoes lag behind it.
import ./ages { Births }
import ./lens { Pose }
import ./player { Work }
import ./rig { Rig }
import ./scene { Mark, Scene }
import ./stroke { Dash }
import ./thicket { Line, Thicket, lines_of }

pub type Showing {
  pub readonly generations: Int = 0,
  // The latest `steady` generations were all made by cameras in these poses.
  poses: List<Pose> = [],
  steady: Int = 0,
  drafted: Int = 0,
  // The marks that have echoes, if the scene's have changed and a draft has yet to catch up.
  pub readonly echoed: List<Mark>? = none,
}

pub fn Showing.new() -> Showing { Showing {} }

pub fn Showing.follow(edit self, work: Work, rig: Rig) {
  if work.wipes_echoes { self = Showing {} }
  if work.advances {
    poses = poses_of(rig)
    steady = if poses == @poses { @steady + 1 } else { 1 }
    self = Showing { generations: @generations + 1, poses, steady }
  }

  next = work.draft_step else return
  @drafted = if next.is_first { 1 } else { @drafted + 1 }
  if next.is_last {
    self = Showing { generations: @drafted, poses: poses_of(next.scene.rig), steady: @drafted }
  }
}

// For when marks have come or gone without being drawn. `earlier` has those from before that.
pub fn Showing.await_echoes(edit self, earlier: [Mark]) {
  if @echoed is none { @echoed = earlier.list() }
}

// Whether some echoes come from cameras that have since moved. Those that are past `goal` are too
// small to see.
pub fn Showing.is_stale(self, rig: Rig, goal: Int) -> Bool {
  @generations > 0 and (@poses != poses_of(rig) or @steady < min(@generations, goal))
}

fn poses_of(rig: Rig) -> List<Pose> { rig.lenses().map(lens => lens.pose()) }

pub fn original_lines(scene: Scene, births: Births, echoed: List<Mark>?) -> Thicket {
  born_at = births.in_scene(scene)
  shapes = echoed.map(marks => Set.of(marks.map(shape_of)))
  var lines = List<Line>()
  for index, mark in scene.marks {
    is_awaited = shapes is some(known) and not known.has(shape_of(mark))
    for at, line in lines_of(mark, index) {
      born = if is_awaited { Int.max_value() } else { born_at.get((index, at)) else 0 }
      lines.push(Line { ..line, born })
    }
  }

  Thicket.of(lines)
}

pub fn stand_in_lines(scene: Scene, stand_ins: [Dash]) -> List<Line> {
  starts = scene.stroke_starts()
  var lines = List<Line>()
  for dash in stand_ins {
    if dash.mark_in(scene, starts) is some(index) { lines += lines_of(dash.echo, index) }
  }

  lines
}

// All of a mark but its ink, in a form that can be looked up.
fn shape_of(mark: Mark) -> (Int?, List<u64>) {
  places = mark.points.flat_map(place => [place.x.ordered_bits(), place.y.ordered_bits()])
  (mark.stroke, [mark.width.ordered_bits()] + places)
}
