// The keyboard's shortcuts.
import widgets/shortcuts { Command }

import ./gesture
import ./hand
import ./history
import ./playback
import ./studio

pub type Action =
  | draw
  | aim
  | erase
  | recolor
  | toggle_pause
  | step
  | replay
  | undo
  | redo
  | abandon

pub const commands = [
  Command { id: Action.draw, label: "Draw", keys: "d" },
  Command { id: Action.aim, label: "Aim the cameras", keys: "a" },
  Command { id: Action.erase, label: "Erase a stroke", keys: "e" },
  Command { id: Action.recolor, label: "Recolor a stroke", keys: "c" },
  Command { id: Action.toggle_pause, label: "Pause or play", keys: "p" },
  Command { id: Action.step, label: "Step one generation", keys: "s" },
  Command { id: Action.replay, label: "Replay the echoes", keys: "r" },
  Command { id: Action.undo, label: "Undo", keys: "mod+z" },
  Command { id: Action.redo, label: "Redo", keys: "mod+shift+z" },
  Command { id: Action.abandon, label: "Cancel a drag", keys: "escape" },
]

var listener = shortcuts.Listener()

pub fn press_key(event: KeyEvent) {
  chosen = @listener.press(event, commands) else return
  match chosen {
    :draw => hand.take_tool(:draw)
    :aim => hand.take_tool(:aim)
    :erase => hand.take_tool(:erase)
    :recolor => hand.take_tool(:recolor)
    :toggle_pause => playback.toggle_pause()
    :step => if playback.can_step { playback.step() }
    :replay => studio.replay()
    :undo => history.undo()
    :redo => history.redo()
    :abandon => if not gesture.is_idle { gesture.abandon() }
  }
}
