// The ready-made scenes and the recent drawings, each with a small picture that's made by its own
// feedback loop.
import browser
import icons { Icon }
import json
import widgets/dialog
import widgets/toasts

import ./canvases
import ./feedback { Feedback }
import ./presets { Preset }
import ./recent
import ./replacing
import ./scene { Scene }

const thumbnail_density = 0.2
const thumbnail_generations = 36

pub view Gallery() {
  // It takes the focus from a drawing that's thrown away.
  <section class="panel" tabindex="-1">
    <h2>"Start from"</h2>
    <div class="presets">
      for preset in Preset.all {
        <button class="plain" on.click={replacing.start_from(preset)}>
          <Thumbnail scene={preset.scene()}/>
          {preset.label}
        </button>
      }
    </div>
    <RecentDrawings/>
  </section>
}

view RecentDrawings() {
  if recent.is_unreadable {
    <div class="alert warning" role="alert">
      "Your recent drawings couldn't be read. The next one that's kept will replace them."
    </div>
  } else if not recent.drawings.is_empty() {
    <h2>"Recent drawings"</h2>
    <ul class="recent">
      // With this key, a drawing takes its picture and the focus along when it moves.
      for i, drawing in recent.drawings key json.encode(drawing) {
        <li>
          <button
            class="plain"
            aria-label="Open recent drawing {i + 1}"
            on.click={replacing.reopen(drawing)}
          >
            <Thumbnail scene={drawing}/>
          </button>
          <button
            class="ghost small"
            aria-label="Throw away recent drawing {i + 1}"
            data-tip="Throw away"
            on.click={ask_to_throw_away(drawing)}
          >
            <Icon name={icons.trash_2}/>
          </button>
        </li>
      }
    </ul>
  }
}

action ask_to_throw_away(drawing: Scene) {
  skip if running

  is_agreed = await dialog.confirm(
    "Throw away this drawing?",
    detail: "That frees its storage, and can't be undone.",
    accept: "Throw it away",
    is_destructive: true,
  )

  if is_agreed and not recent.throw_away(drawing) {
    toasts.show("The browser wouldn't let the drawing be thrown away.", kind: :error)
  }
}

view Thumbnail(scene: Scene) {
  <canvas aria-hidden="true" on.mount={await grow_thumbnail(element, scene)}></canvas>
}

fn grow_thumbnail(canvas: HTMLCanvasElement, scene: Scene) {
  var feedback = Feedback(canvas, thumbnail_density)
  loop {
    restorations = canvases.restorations
    feedback.wipe_echoes()
    feedback.repaint_marks(scene)
    for _ in 0..thumbnail_generations {
      if canvases.restorations != restorations { break }
      feedback.advance(scene.rig)
      feedback.show()
      _ = await Window.next_frame()
    }

    await until canvases.restorations != restorations
  }
}
