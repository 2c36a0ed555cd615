// The scene that's being worked on, and the gesture that's changing it.
import router
import widgets/dialog

import ./brush { Brush }
import ./camera { Camera }
import ./colors { Ink }
import ./grip { Grip }
import ./history
import ./plane { Point }
import ./playback
import ./presets { Preset }
import ./recent
import ./rig { CameraNumber, Mount }
import ./saving
import ./scene { Scene }
import ./stroke { Stroke }
import ./suggestions { random_rig, spare_camera }
import ./trail { Report }

// Picking changes nothing by itself, so whatever finishes it also cancels it.
type Gesture = idle | drawing(Stroke) | aiming(Grip) | picking

var gesture = Gesture.idle

// The camera that a drag or a slider has changed, until that's saved.
var adjusted: Mount? = none

// The scene that's on show. It's the saved one, but for a camera that's still being adjusted.
pub live scene = if @adjusted is some(mount) {
  saving.scene.with_camera(mount)
} else {
  saving.scene
}

var selected_number: CameraNumber = 1

// If the camera that was selected has gone, this is the top one.
pub live selected = @scene.rig.mount(@selected_number) else @scene.rig.mounts.last()
pub live is_idle = @gesture is :idle
pub live is_picking = @gesture is :picking
pub live held: Grip? = if @gesture is :aiming(grip) { grip } else { none }

task guard_unsaved_work {
  run while saving.has_failed or @gesture is :drawing(_) or @adjusted is not none

  await router.ask_before_leaving("Your latest changes aren't saved. Leave anyway?")
}

// The scene, with any stroke that's under way.
pub fn whole_scene() -> Scene {
  :drawing(stroke) = @gesture else return @scene
  Scene { ..@scene, marks: @scene.marks + stroke.marks }
}

pub fn begin_stroke(brush: Brush, place: Point) {
  finish()
  number = max(@scene.next_stroke(), playback.next_stroke)
  @gesture = :drawing(Stroke(brush, @scene.rig, number: number))
  drag_to(place)
}

pub fn begin_aiming(grip: Grip) {
  finish()
  select(grip.mount.number)
  @gesture = :aiming(grip)
}

pub fn begin_picking() {
  finish()
  @gesture = :picking
}

pub fn drag_to(place: Point) {
  if @gesture is :aiming(grip) { adjust_camera(grip.mount.number, grip.dragged_to(place)) }
  if edit @gesture is :drawing(stroke) { playback.draw(stroke.draw_to(place)) }
}

// A stroke follows the whole path, and any other gesture goes straight to its end.
pub fn follow_path(path: [Report]) {
  if edit @gesture is :drawing(stroke) {
    playback.draw(stroke.follow(path))
    end_line_at_rest()
  } else if path.last() is some(end) {
    drag_to(end.place)
  }
}

// The wait is just over a frame, so that it seldom runs out while the pointer is moving.
action end_line_at_rest() {
  restart if running

  await sleep(20ms)
  end_line_at_pointer()
}

fn end_line_at_pointer() {
  if edit @gesture is :drawing(stroke) { playback.draw(stroke.catch_up()) }
}

// Ends any gesture, and keeps what it has done.
pub fn finish() {
  end_line_at_pointer()
  if replace(edit @gesture, :idle) is :drawing(stroke) {
    history.save_step(it => it.add_stroke(stroke.marks, stroke.number))
  }

  if @adjusted.take() is some(mount) {
    history.save_step(it => it.rig.set(mount.number, mount.camera))
  }
}

// Ends any gesture, and takes back what it has done.
pub fn abandon() {
  if @is_picking { return finish() }
  @gesture = :idle
  @adjusted = none
  playback.rebuild()
}

pub fn erase(mark: Size) { change_stroke(it => it.erase(mark)) }

pub fn recolor(mark: Size, ink: Ink) { change_stroke(it => it.recolor(mark, ink)) }

// A mark's index only means that mark in the scene that's on show, so the change is made to that
// one.
fn change_stroke(make_change: pure fn(edit Scene)) {
  finish()
  var wanted = copy @scene
  make_change(edit wanted)
  if wanted != @scene { history.record(saving.go_to(wanted)) }
}

pub fn select(number: CameraNumber) { @selected_number = number }

pub fn add_camera() {
  change(it => _ = it.rig.add(spare_camera(it.rig)))
  if @scene.rig.mounts.last() is some(top) { select(top.number) }
  playback.follow_cameras()
}

pub fn remove_camera(number: CameraNumber) {
  change(it => it.rig.remove(number))
  playback.rebuild()
}

pub fn bring_to_top(number: CameraNumber) {
  change(it => it.rig.bring_to_top(number))
  playback.follow_cameras()
}

pub fn shuffle_cameras() {
  seed = Random.below(1_000_000_000)
  change(it => it.rig = random_rig(seed))
  playback.rebuild()
}

// All the adjustments to a camera until the next `finish` are one step to undo.
pub fn adjust_camera(number: CameraNumber, camera: Camera) {
  // A stroke is traced through the cameras as they were when it began, so it can't go on.
  if @gesture is :drawing(_) | :picking { finish() }
  if @adjusted is some(other) and other.number != number { finish() }
  @adjusted = Mount { number, camera }
  playback.follow_cameras()
}

pub action clear_marks() {
  skip if running

  if not await make_way(none) { return }
  cleared = saving.newest()
  replace_with(Scene { ..cleared, marks: [] })
  playback.rebuild_from(cleared)
}

pub fn set_border(has_border: Bool) {
  change(it => it.has_border = has_border)
  playback.rebuild()
}

pub action start_from(preset: Preset) {
  skip if running

  if not await make_way(none) { return }
  replace_with(preset.scene())
  playback.replay()
}

pub action reopen(drawing: Scene) {
  skip if running

  if not await make_way(copy drawing) { return }
  recent.put_first(drawing)
  replace_with(drawing)
  playback.replay()
}

fn replace_with(next: Scene) { change(it => it = next) }

// Puts the newest drawing among the recent ones, or else asks. Returns whether it may be replaced.
fn make_way(chosen: Scene?) -> Bool {
  loop {
    replaced = saving.newest()
    if recent.keep(replaced, chosen) { return true }
    is_agreed = await dialog.confirm(
      "Replace this drawing without keeping it?",
      detail: "It couldn't be saved with your recent drawings. The browser's storage may be full.",
      accept: "Replace it",
      is_destructive: true,
    )

    // A yes doesn't cover what another tab has drawn while the question was open.
    if not is_agreed or saving.newest() == replaced { return is_agreed }
  }
}

// A replay paints the scene's marks afresh, so a stroke that's under way has to join them first.
pub fn replay() {
  finish()
  playback.replay()
}

// Makes a change as its own step to undo, after any gesture that's under way.
fn change(make_change: pure fn(edit Scene)) {
  finish()
  history.save_step(make_change)
}
