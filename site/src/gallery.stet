// The ready-made scenes, each with a small picture that's made by its own feedback loop.
import browser

import ./feedback { Feedback }
import ./presets { Preset }
import ./scene { Scene }
import ./studio

const thumbnail_density = 0.2
const thumbnail_generations = 36

pub view Gallery() {
  <section class="panel">
    <h2>"Start from"</h2>
    <div class="presets">
      for preset in Preset.all {
        <button class="plain" on.click={studio.start_from(preset)}>
          <canvas
            aria-hidden="true"
            on.mount={await grow_thumbnail(element, preset.scene())}
          ></canvas>
          {preset.label}
        </button>
      }
    </div>
  </section>
}

fn grow_thumbnail(canvas: HTMLCanvasElement, scene: Scene) {
  feedback = Feedback(canvas, thumbnail_density)
  feedback.repaint_marks(scene)
  for _ in 0..thumbnail_generations {
    feedback.advance(scene.rig)
    feedback.show()
    _ = await Window.next_frame()
  }
}
