// Undo and Redo.
import extra/undo { History }

import ./gesture
import ./saving
import ./scene { Scene }

var steps = History<Scene>.new(max_steps: 100)

pub live can_undo = @steps.can_undo()
pub live can_redo = @steps.can_redo()

// Saves a change as one step to undo.
pub fn save_step(make_change: pure fn(edit Scene)) { record(saving.change(make_change)) }

// A save that changed nothing is no step.
pub fn record(before: Scene) {
  if before != saving.scene { @steps.record(before) }
}

pub fn clear() { @steps.clear() }

pub fn undo() {
  gesture.finish()
  var wanted = copy saving.scene
  if @steps.undo(edit wanted) { _ = saving.go_to(wanted) }
}

pub fn redo() {
  gesture.finish()
  var wanted = copy saving.scene
  if @steps.redo(edit wanted) { _ = saving.go_to(wanted) }
}
