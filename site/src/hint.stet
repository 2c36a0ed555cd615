// A line under the page that says what the pointer would do there.
import ./hand
import ./trace { Trace }

pub view Hint() { <p id="hint" class="muted">{drawing_hint(hand.traced)}</p> }

fn drawing_hint(traced: Trace?) -> Text {
  found = traced else return "Draw anywhere on the page. A few short strokes go a long way."
  if found.route.is_empty() { return "You're on the original page." }
  size = (found.scale * 100.0).to_fixed(0)
  "You're inside an echo: generation {found.route.size}, at {size}% size. The ring marks the original."
}
