// The scene as it's saved in the browser, where every tab shares it.
import storage

import ./gesture
import ./history
import ./playback
import ./presets { Preset }
import ./scene { Scene }
import ./unread

pub const storage_key = "scene"

live slot = storage.slot(storage_key, Preset.spiral.scene(), on.outside_change: follow_other_tab())

// The saved scene as this tab knows it, without any gesture that's under way. The slot is only
// ahead of it while another tab's save has yet to be taken in.
pub var scene: Scene = @slot.value

pub live has_failed = @slot.has_failed
pub live is_unreadable = @slot.is_unreadable

// Ends any gesture, and looks for any save that this tab hasn't heard.
pub fn newest() -> Scene {
  gesture.finish()
  @slot.read_again()
  @slot.value
}

// Changes the newest saved scene, which may be from a tab that this one hasn't heard. Returns that
// scene as it was.
pub fn change(make_change: pure fn(edit Scene)) -> Scene {
  before = @slot.change(it => {
    earlier = copy it
    make_change(edit it)
    earlier
  })

  if @slot.has_failed { unread.rescue(@slot) }
  if before != @scene { take_in_other_tab() }
  @scene = @slot.value
  before
}

// Saves a scene that was worked out from the one that this tab knows, and returns what `change`
// does. It's given up if another tab has saved a different one, whose work it would erase.
pub fn go_to(wanted: Scene) -> Scene {
  known = @scene
  before = change(it => if it == known { it = wanted })
  playback.rebuild(known)
  before
}

fn follow_other_tab() {
  gesture.finish()
  if @slot.value != @scene { take_in_other_tab() }
}

// The history goes too, or Undo would erase the other tab's work.
fn take_in_other_tab() {
  known = replace(edit @scene, @slot.value)
  history.clear()
  playback.rebuild(known)
}
