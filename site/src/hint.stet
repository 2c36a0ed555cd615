// A line under the page that says what the pointer would do there.
import ./colors { Ink }
import ./gesture
import ./grip { Grip }
import ./hand
import ./pick { Pick }
import ./playback
import ./saving
import ./sight
import ./trace { Trace }

live hint = match hand.tool {
  :draw => drawing_hint(hand.traced)
  :aim => aiming_hint(hand.within_reach)
  :erase => erasing_hint(hand.picked)
  :recolor => recoloring_hint(hand.picked, hand.brush.ink)
}

pub view Hint() { <p id="hint" class="muted">{@hint}</p> }

fn aiming_hint(within_reach: Grip?) -> Text {
  grip = within_reach
    else return "Drag a camera to move it, its edge to shrink and tilt it, or its pin to steer its tunnel."
  match grip.part {
    :body => "Drag to move camera {grip.mount.number}."
    :edge => "Drag to resize and tilt camera {grip.mount.number}."
    :pin => "Camera {grip.mount.number}'s tunnel ends here. Drag the pin to steer it."
  }
}

fn drawing_hint(traced: Trace?) -> Text {
  found = traced else return "Draw anywhere on the page. A few short strokes go a long way."
  if found.route.is_empty() { return "You're on the original page." }
  size = (found.scale * 100.0).to_fixed(0)
  "You're inside an echo: generation {found.route.size}, at {size}% size. The ring marks the original."
}

fn erasing_hint(picked: Pick?) -> Text {
  found = picked else return nothing_picked("erase it")
  "{@trigger} to erase this stroke and its echoes. {where_found(found)}"
}

fn recoloring_hint(picked: Pick?, ink: Ink) -> Text {
  found = picked else return nothing_picked("make it {ink.name}")
  if saving.scene.marks[found.mark].ink == ink {
    return "This stroke is already {ink.name}. {where_found(found)}"
  }

  "{@trigger} to make this stroke {ink.name}. {where_found(found)}"
}

live trigger = if gesture.is_picking { "Let go" } else { "Press and let go" }

fn nothing_picked(purpose: Str) -> Text {
  if sight.has_stale_echoes { return @stale_notice }
  if gesture.is_picking {
    return "There's no stroke here, so letting go changes nothing."
  }

  "Point at a stroke, or at any of its echoes, to {purpose}."
}

live stale_notice =
  "A camera has changed, so only originals can be taken until the echoes catch up."
    + (if playback.is_paused { " Press Play." } else { "" })

fn where_found(found: Pick) -> Text {
  if found.is_stand_in { return "You're on its stand-in." }
  if found.route.is_empty() { return "You're on its original." }
  "You're on an echo: generation {found.route.size}."
}
