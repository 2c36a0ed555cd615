// The controls for time, under the page.
import icons { Icon }

import ./playback
import ./slider { Slider }
import ./studio

live status = if studio.rig.mounts.is_empty() {
  "No cameras, so no echoes"
} else if playback.is_settled {
  "Settled at generation {playback.generation}"
} else if playback.is_redrawing {
  "Redrawing the echoes…"
} else if playback.is_paused {
  "Paused at generation {playback.generation}"
} else {
  "Generation {playback.generation}"
}

pub view Transport() {
  live toggle_label = if playback.is_paused { "Play" } else { "Pause" }

  <div class="transport">
    <div class="buttons">
      <button
        class="icon"
        class.primary={playback.is_paused}
        aria-label={@toggle_label}
        data-tip={@toggle_label}
        on.click={playback.toggle_pause()}
      >
        if playback.is_paused { <Icon name={icons.play}/> } else { <Icon name={icons.pause}/> }
      </button>
      <button
        class="icon"
        aria-label="Step"
        data-tip="Step one generation"
        disabled={not playback.can_step}
        on.click={playback.step()}
      >
        <Icon name={icons.step_forward}/>
      </button>
      <button
        class="icon"
        aria-label="Replay"
        data-tip="Replay from the original marks"
        on.click={studio.replay()}
      >
        <Icon name={icons.rotate_ccw}/>
      </button>
    </div>
    <p id="generation">{@status}</p>
    <div class="pace">
      <Slider
        label="Pace"
        amount={playback.pace}
        least={1}
        most={60}
        unit="/s"
        on.slide={playback.set_pace(value)}
      />
    </div>
  </div>
}
