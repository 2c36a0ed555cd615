// The page that's drawn on.
import browser

import ./guides { Guides }
import ./hand
import ./playback
import ./studio

pub view Stage() {
  live cameras = studio.scene.rig.mounts.size.with_noun("camera", "cameras")

  <div
    class="stage"
    data-tool={hand.tool.name}
    data-part={hand.within_reach?.part.name}
    on.pointerdown={hand.press(event)}
    on.pointermove={hand.move(event)}
    on.pointerup={hand.lift(event)}
    on.pointerleave={hand.leave()}
    on.pointercancel={hand.lift(event)}
  >
    <canvas
      id="page"
      role="img"
      aria-label="The page, echoed by {@cameras}"
      on.mount={await playback.run(element)}
    ></canvas>
    <Guides/>
  </div>
}
