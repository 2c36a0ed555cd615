// A draft grows a scene's echoes from nothing, out of sight, and then they replace the page's. It
// takes a frame for each generation, so that no frame is slower than usual.
import ./scene { Scene }

pub type Draft { scene: Scene, pub readonly generations: Int, pub readonly done: Int = 0 }

// One generation of a draft. Its scene has just the marks that join the draft in that generation.
pub data DraftStep { scene: Scene, is_first: Bool, is_last: Bool }

pub fn Draft.new(scene: Scene, generations: Int) -> Draft { Draft { scene, generations } }

pub fn Draft.next_step(edit self) -> DraftStep {
  is_first = @done == 0
  @done += 1
  DraftStep {
    scene: if is_first { @scene } else { Scene { rig: @scene.rig } },
    is_first,
    is_last: @done >= @generations,
  }
}
