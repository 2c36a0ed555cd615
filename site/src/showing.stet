// Follows the work that's done to the canvas, to know which echoes are on show. The scene can't
// tell that, since the echoes lag behind it.
import ./lens { Pose }
import ./player { Work }
import ./rig { Rig }
import ./scene { Mark }

pub type Showing {
  pub readonly generations: Int = 0,
  // The latest `steady` generations were all made by cameras in these poses.
  poses: List<Pose> = [],
  steady: Int = 0,
  drafted: Int = 0,
  // The marks that have echoes, if the scene's have changed and a draft has yet to catch up.
  pub readonly echoed: List<Mark>? = none,
}

pub fn Showing.new() -> Showing { Showing {} }

pub fn Showing.follow(edit self, work: Work, rig: Rig) {
  if work.wipes_echoes { self = Showing {} }
  if work.advances {
    poses = poses_of(rig)
    steady = if poses == @poses { @steady + 1 } else { 1 }
    self = Showing { generations: @generations + 1, poses, steady }
  }

  next = work.draft_step else return
  @drafted = if next.is_first { 1 } else { @drafted + 1 }
  if next.is_last {
    self = Showing { generations: @drafted, poses: poses_of(next.scene.rig), steady: @drafted }
  }
}

// For when marks have come or gone without being drawn. `earlier` has those from before that.
pub fn Showing.await_echoes(edit self, earlier: [Mark]) {
  if @echoed is none { @echoed = earlier.list() }
}

// Whether some echoes come from cameras that have since moved. Those that are past `goal` are too
// small to see.
pub fn Showing.is_stale(self, rig: Rig, goal: Int) -> Bool {
  @generations > 0 and (@poses != poses_of(rig) or @steady < min(@generations, goal))
}

fn poses_of(rig: Rig) -> List<Pose> { rig.lenses().map(lens => lens.pose()) }
