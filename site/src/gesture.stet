// The press or drag that's under way. Nothing that it does is saved until it's finished.
import router

import ./brush { Brush }
import ./camera { Camera }
import ./grip { Grip }
import ./history
import ./plane { Point }
import ./playback
import ./rig { CameraNumber, Mount }
import ./saving
import ./scene { Mark }
import ./stroke { Stroke }
import ./studio
import ./trail { Report }

// Picking changes nothing by itself, so whatever finishes it also cancels it.
type Gesture = idle | drawing(Stroke) | aiming(Grip) | picking

var current = Gesture.idle

// The camera that a drag or a slider has changed, until that's saved.
pub var adjusted: Mount? = none

pub live is_idle = @current is :idle
pub live is_picking = @current is :picking
pub live held: Grip? = if @current is :aiming(grip) { grip } else { none }

task guard_unsaved_work {
  run while saving.has_failed or @current is :drawing(_) or @adjusted is not none

  await router.ask_before_leaving("Your latest changes aren't saved. Leave anyway?")
}

// The marks of any stroke that's under way.
pub fn unsaved_marks() -> List<Mark> {
  if @current is :drawing(stroke) { stroke.marks } else { [] }
}

pub fn begin_stroke(brush: Brush, place: Point) {
  finish()
  number = max(saving.scene.next_stroke(), playback.next_stroke)
  @current = :drawing(Stroke(brush, studio.rig, number: number))
  drag_to(place)
}

pub fn begin_aiming(grip: Grip) {
  finish()
  studio.select(grip.mount.number)
  @current = :aiming(grip)
}

pub fn begin_picking() {
  finish()
  @current = :picking
}

pub fn drag_to(place: Point) {
  if @current is :aiming(grip) { adjust_camera(grip.mount.number, grip.dragged_to(place)) }
  if edit @current is :drawing(stroke) { playback.draw(stroke.draw_to(place)) }
}

// A stroke follows the whole path, and any other gesture goes straight to its end.
pub fn follow_path(path: [Report]) {
  if edit @current is :drawing(stroke) {
    playback.draw(stroke.follow(path))
    end_line_at_rest()
  } else if path.last() is some(end) {
    drag_to(end.place)
  }
}

// The wait is just over a frame, so that it seldom runs out while the pointer is moving.
action end_line_at_rest() {
  restart if running

  await sleep(20ms)
  end_line_at_pointer()
}

fn end_line_at_pointer() {
  if edit @current is :drawing(stroke) { playback.draw(stroke.catch_up()) }
}

// All the adjustments to a camera until the next `finish` are one step to undo.
pub fn adjust_camera(number: CameraNumber, camera: Camera) {
  // A stroke is traced through the cameras as they were when it began, so it can't go on.
  if @current is :drawing(_) | :picking { finish() }
  if @adjusted is some(other) and other.number != number { finish() }
  @adjusted = Mount { number, camera }
  playback.follow_cameras()
}

// Ends any gesture, and keeps what it has done.
pub fn finish() {
  end_line_at_pointer()
  if replace(edit @current, :idle) is :drawing(stroke) {
    history.save_step(it => it.add_stroke(stroke.marks, stroke.number))
  }

  if @adjusted.take() is some(mount) {
    history.save_step(it => it.rig.set(mount.number, mount.camera))
  }
}

// Ends any gesture, and takes back what it has done. None of that was saved, so unlike Undo, this
// has nothing to save, and no other tab's work to look out for.
pub fn abandon() {
  if @is_picking { return finish() }
  @current = :idle
  @adjusted = none
  playback.rebuild(saving.scene)
}
