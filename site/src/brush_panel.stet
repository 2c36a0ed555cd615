import ./brush { Brush, Nib }
import ./colors { Ink }
import ./hand
import ./studio
import ./swatch { Swatch }

pub view BrushPanel() {
  <section class="panel">
    <h2>"Brush"</h2>
    <div class="swatches" role="group" aria-label="Ink">
      for ink in Ink.all {
        <Swatch
          ink={ink}
          label="{ink.label} ink"
          is_chosen={hand.brush.ink == ink}
          on.choose={hand.take_brush(Brush { ..hand.brush, ink })}
        />
      }
    </div>
    <div class="segmented" role="group" aria-label="Width">
      for nib in Nib.all {
        <button
          aria-pressed={hand.brush.nib == nib}
          on.click={hand.take_brush(Brush { ..hand.brush, nib })}
        >
          {nib.label}
        </button>
      }
    </div>
    <label data-tip="When it's off, you draw over the echoes, on the original page">
      <input
        type="checkbox"
        role="switch"
        checked={hand.brush.draws_inside_echoes}
        on.change={hand.take_brush(Brush { ..hand.brush, draws_inside_echoes: checked })}
      />
      "Draw inside echoes"
    </label>
    <label data-tip="A border echoes too, and shows the shape of the tunnel">
      <input
        type="checkbox"
        role="switch"
        checked={studio.scene.has_border}
        on.change={studio.set_border(checked)}
      />
      "Border round the page"
    </label>
  </section>
}
