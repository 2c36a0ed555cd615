// A line under the page that says what the pointer would do there.
import ./grip { Grip }
import ./hand
import ./trace { Trace }

live hint = match hand.tool {
  :draw => drawing_hint(hand.traced)
  :aim => aiming_hint(hand.within_reach)
}

pub view Hint() { <p id="hint" class="muted">{@hint}</p> }

fn aiming_hint(within_reach: Grip?) -> Text {
  grip = within_reach
    else return "Drag a camera to move it, its edge to shrink and tilt it, or its pin to steer its tunnel."
  match grip.part {
    :body => "Drag to move camera {grip.mount.number}."
    :edge => "Drag to resize and tilt camera {grip.mount.number}."
    :pin => "Camera {grip.mount.number}'s tunnel ends here. Drag the pin to steer it."
  }
}

fn drawing_hint(traced: Trace?) -> Text {
  found = traced else return "Draw anywhere on the page. A few short strokes go a long way."
  if found.route.is_empty() { return "You're on the original page." }
  size = (found.scale * 100.0).to_fixed(0)
  "You're inside an echo: generation {found.route.size}, at {size}% size. The ring marks the original."
}
