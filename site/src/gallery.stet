// The ready-made scenes and the recent drawings, each with a small picture that's made by its own
// feedback loop.
import browser
import json

import ./feedback { Feedback }
import ./presets { Preset }
import ./recent
import ./scene { Scene }
import ./studio

const thumbnail_density = 0.2
const thumbnail_generations = 36

pub view Gallery() {
  <section class="panel">
    <h2>"Start from"</h2>
    <div class="presets">
      for preset in Preset.all {
        <button class="plain" on.click={studio.start_from(preset)}>
          <Thumbnail scene={preset.scene()}/>
          {preset.label}
        </button>
      }
    </div>
    <RecentDrawings/>
  </section>
}

view RecentDrawings() {
  if not recent.drawings.is_empty() {
    <h2>"Recent drawings"</h2>
    <ul class="recent">
      // With this key, a drawing takes its picture and the focus along when it moves.
      for i, drawing in recent.drawings key json.encode(drawing) {
        <li>
          <button
            class="plain"
            aria-label="Open recent drawing {i + 1}"
            on.click={studio.reopen(drawing)}
          >
            <Thumbnail scene={drawing}/>
          </button>
        </li>
      }
    </ul>
  }
}

view Thumbnail(scene: Scene) {
  <canvas aria-hidden="true" on.mount={await grow_thumbnail(element, scene)}></canvas>
}

fn grow_thumbnail(canvas: HTMLCanvasElement, scene: Scene) {
  feedback = Feedback(canvas, thumbnail_density)
  feedback.repaint_marks(scene)
  for _ in 0..thumbnail_generations {
    feedback.advance(scene.rig)
    feedback.show()
    _ = await Window.next_frame()
  }
}
