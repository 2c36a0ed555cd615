// The scene that's being worked on, and the gesture that's changing it.
import storage
import extra/undo { History }

import ./brush { Brush }
import ./plane { Point }
import ./playback
import ./presets
import ./scene { Scene }
import ./stroke { Stroke }

type Gesture = idle | drawing(Stroke)

live saved = storage.slot("scene", presets.spiral(), on.outside_change: follow_other_tab())

pub var scene: Scene = @saved.value
var gesture = Gesture.idle

// The scene as it was before the gesture began. However long a gesture is, it's one step to undo.
var kept: Scene = @saved.value
var history = History<Scene>.new(max_steps: 100)

pub live is_idle = @gesture is :idle
pub live can_undo = @history.can_undo()
pub live can_redo = @history.can_redo()

pub fn begin_stroke(brush: Brush, place: Point) {
  finish()
  @gesture = :drawing(Stroke(brush, @scene.rig))
  drag_to(place)
}

pub fn drag_to(place: Point) {
  if edit @gesture is :drawing(stroke) { playback.draw(stroke.draw_to(place)) }
}

// Ends any gesture, and keeps what it has done.
pub fn finish() {
  if @gesture is :drawing(stroke) { @scene.marks.extend(stroke.marks) }
  @gesture = :idle
  if @scene == @kept { return }
  @history.record(@kept)
  save()
}

// Ends any gesture, and takes back what it has done.
pub fn abandon() {
  @gesture = :idle
  @scene = @kept
  playback.rebuild()
}

pub fn clear_marks() { replace_scene(Scene { ..@scene, marks: [] }) }

pub fn set_border(has_border: Bool) {
  finish()
  replace_scene(Scene { ..@scene, has_border })
}

pub fn replace_scene(next: Scene) {
  finish()
  @scene = next
  finish()
  playback.rebuild()
}

pub fn undo() {
  finish()
  if not @history.undo(edit @scene) { return }
  save()
  playback.rebuild()
}

pub fn redo() {
  finish()
  if not @history.redo(edit @scene) { return }
  save()
  playback.rebuild()
}

fn save() {
  @kept = @scene
  @saved.set(@scene)
}

// The history goes too, or Undo would erase the other tab's work.
fn follow_other_tab() {
  @kept = @saved.value
  @history.clear()
  abandon()
}
