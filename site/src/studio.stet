// The commands that edit the scene, and the cameras as they're being worked on.
import ./colors { Ink }
import ./gesture
import ./history
import ./playback
import ./rig { CameraNumber, Mount, Rig }
import ./saving
import ./scene { Scene }
import ./suggestions { random_rig, spare_camera }

// The cameras that are on show. They're the saved scene's, but for one that's still being adjusted.
pub live rig = with_adjusted(saving.scene.rig, gesture.adjusted)

var selected_number: CameraNumber = 1

// If the camera that was selected has gone, this is the top one.
pub live selected = @rig.mount(@selected_number) else @rig.mounts.last()

// The saved scene, with all that a gesture has done to it so far.
pub fn whole_scene() -> Scene {
  Scene { ..saving.scene, rig: @rig, marks: saving.scene.marks + gesture.unsaved_marks() }
}

fn with_adjusted(take cameras: Rig, adjusted: Mount?) -> Rig {
  if adjusted is some(mount) { cameras.set(mount.number, mount.camera) }
  cameras
}

// What becomes of the echoes on show after a change.
pub type Echoes =
  // They're grown again. This suits any change, since it leaves no echo of what was taken away.
  | rebuild
  // They drain down the new tunnels. This is for cameras that are only added or rearranged.
  | follow_cameras
  // They start from nothing, at the chosen pace. This is for a different drawing.
  | replay

// Makes a change as its own step to undo, after any gesture that's under way.
pub fn change(make_change: pure fn(edit Scene), echoes: Echoes = :rebuild) {
  gesture.finish()
  earlier = saving.scene
  history.save_step(make_change)
  match echoes {
    :rebuild => playback.rebuild(earlier)
    :follow_cameras => playback.follow_cameras()
    :replay => playback.replay()
  }
}

pub fn select(number: CameraNumber) { @selected_number = number }

pub fn add_camera() {
  change(it => _ = it.rig.add(spare_camera(it.rig)), echoes: :follow_cameras)
  if @rig.mounts.last() is some(top) { select(top.number) }
}

pub fn bring_to_top(number: CameraNumber) {
  change(it => it.rig.bring_to_top(number), echoes: :follow_cameras)
}

pub fn remove_camera(number: CameraNumber) { change(it => it.rig.remove(number)) }

pub fn shuffle_cameras() {
  seed = Random.below(1_000_000_000)
  change(it => it.rig = random_rig(seed))
}

pub fn set_border(has_border: Bool) { change(it => it.has_border = has_border) }

pub fn erase(mark: Size) { change_stroke(it => it.erase(mark)) }

pub fn recolor(mark: Size, ink: Ink) { change_stroke(it => it.recolor(mark, ink)) }

// A mark's index only means that mark in the scene that's on show, so the change is made to that
// one.
fn change_stroke(make_change: pure fn(edit Scene)) {
  gesture.finish()
  var wanted = copy saving.scene
  make_change(edit wanted)
  if wanted != saving.scene { history.record(saving.go_to(wanted)) }
}

// A replay paints the scene's marks afresh, so a stroke that's under way has to join them first.
pub fn replay() {
  gesture.finish()
  playback.replay()
}
