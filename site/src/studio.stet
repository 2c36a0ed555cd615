// The scene that's being worked on, and the gesture that's changing it.
import storage

import ./brush { Brush }
import ./plane { Point }
import ./playback
import ./presets
import ./scene { Scene }
import ./stroke { Stroke }

type Gesture = idle | drawing(Stroke)

live saved = storage.slot("scene", presets.spiral(), on.outside_change: follow_other_tab())

pub var scene: Scene = @saved.value
var gesture = Gesture.idle

pub live is_idle = @gesture is :idle

pub fn begin_stroke(brush: Brush, place: Point) {
  finish()
  @gesture = :drawing(Stroke(brush, @scene.rig))
  drag_to(place)
}

pub fn drag_to(place: Point) {
  if edit @gesture is :drawing(stroke) { playback.draw(stroke.draw_to(place)) }
}

// Ends any gesture, and keeps what it has done.
pub fn finish() {
  if @gesture is :drawing(stroke) { @scene.marks.extend(stroke.marks) }
  @gesture = :idle
  @saved.set(@scene)
}

fn follow_other_tab() {
  @gesture = :idle
  @scene = @saved.value
  playback.rebuild()
}
