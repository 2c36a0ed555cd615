// The scene that's being worked on, and the commands that change it.
import widgets/dialog

import ./colors { Ink }
import ./gesture
import ./history
import ./playback
import ./presets { Preset }
import ./recent
import ./rig { CameraNumber }
import ./saving
import ./scene { Scene }
import ./suggestions { random_rig, spare_camera }

// The scene that's on show. It's the saved one, but for a camera that's still being adjusted.
pub live scene = if gesture.adjusted is some(mount) {
  saving.scene.with_camera(mount)
} else {
  saving.scene
}

var selected_number: CameraNumber = 1

// If the camera that was selected has gone, this is the top one.
pub live selected = @scene.rig.mount(@selected_number) else @scene.rig.mounts.last()

// The scene, with any stroke that's under way.
pub fn whole_scene() -> Scene {
  marks = gesture.unsaved_marks()
  if marks.is_empty() { @scene } else { Scene { ..@scene, marks: @scene.marks + marks } }
}

pub fn erase(mark: Size) { change_stroke(it => it.erase(mark)) }

pub fn recolor(mark: Size, ink: Ink) { change_stroke(it => it.recolor(mark, ink)) }

// A mark's index only means that mark in the scene that's on show, so the change is made to that
// one.
fn change_stroke(make_change: pure fn(edit Scene)) {
  gesture.finish()
  var wanted = copy @scene
  make_change(edit wanted)
  if wanted != @scene { history.record(saving.go_to(wanted)) }
}

pub fn select(number: CameraNumber) { @selected_number = number }

pub fn add_camera() {
  change(it => _ = it.rig.add(spare_camera(it.rig)))
  if @scene.rig.mounts.last() is some(top) { select(top.number) }
  playback.follow_cameras()
}

pub fn remove_camera(number: CameraNumber) {
  change(it => it.rig.remove(number))
  playback.rebuild()
}

pub fn bring_to_top(number: CameraNumber) {
  change(it => it.rig.bring_to_top(number))
  playback.follow_cameras()
}

pub fn shuffle_cameras() {
  seed = Random.below(1_000_000_000)
  change(it => it.rig = random_rig(seed))
  playback.rebuild()
}

pub action clear_marks() {
  skip if running

  if not await make_way(none) { return }
  cleared = saving.newest()
  replace_with(Scene { ..cleared, marks: [] })
  playback.rebuild_from(cleared)
}

pub fn set_border(has_border: Bool) {
  change(it => it.has_border = has_border)
  playback.rebuild()
}

pub action start_from(preset: Preset) {
  skip if running

  if not await make_way(none) { return }
  replace_with(preset.scene())
  playback.replay()
}

pub action reopen(drawing: Scene) {
  skip if running

  if not await make_way(copy drawing) { return }
  recent.put_first(drawing)
  replace_with(drawing)
  playback.replay()
}

fn replace_with(next: Scene) { change(it => it = next) }

// Puts the newest drawing among the recent ones, or else asks. Returns whether it may be replaced.
fn make_way(chosen: Scene?) -> Bool {
  loop {
    replaced = saving.newest()
    if recent.keep(replaced, chosen) { return true }
    is_agreed = await dialog.confirm(
      "Replace this drawing without keeping it?",
      detail: "It couldn't be saved with your recent drawings. The browser's storage may be full.",
      accept: "Replace it",
      is_destructive: true,
    )

    // A yes doesn't cover what another tab has drawn while the question was open.
    if not is_agreed or saving.newest() == replaced { return is_agreed }
  }
}

// A replay paints the scene's marks afresh, so a stroke that's under way has to join them first.
pub fn replay() {
  gesture.finish()
  playback.replay()
}

// Makes a change as its own step to undo, after any gesture that's under way.
fn change(make_change: pure fn(edit Scene)) {
  gesture.finish()
  history.save_step(make_change)
}
