// The page that's drawn on.
import browser

import ./gesture
import ./guides { Guides }
import ./hand
import ./outline { Outline }
import ./playback
import ./saving
import ./studio

pub view Stage() {
  live cameras = studio.rig.mounts.size.with_noun("camera", "cameras")

  <div
    class="stage"
    class.keyed={hand.crosshair is not none}
    role="application"
    aria-label="The page"
    aria-describedby="keys"
    tabindex="0"
    data-tool={hand.tool.name}
    data-part={hand.within_reach?.part.name}
    on.pointerdown={hand.press(event)}
    on.pointermove={hand.move(event)}
    on.pointerup={hand.lift(event)}
    on.pointerleave={hand.leave()}
    on.pointercancel={hand.interrupt(event)}
    on.keydown={hand.press_key(event)}
    on.keyup={if event.key == "Tab" { hand.show_crosshair() }}
    on.blur={hand.hide_crosshair()}
  >
    <canvas
      id="page"
      role="img"
      aria-label="The page, echoed by {@cameras}"
      on.mount={await playback.run(element)}
    ></canvas>
    <Outline/>
    <Guides/>
    if saving.is_unreadable {
      <div class="alert warning" role="alert">
        "Your saved drawing couldn't be read. Your next change will replace it."
      </div>
    }
    <p id="keys" class.high={hand.crosshair is some(place) and place.y > 250.0}>
      "Arrow keys move, finely with Shift. "
      if gesture.is_idle { "Space presses." } else { "Space lets go." }
    </p>
  </div>
}
