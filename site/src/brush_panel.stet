import ./brush { Brush, Nib }
import ./colors { Ink }
import ./hand
import ./saving
import ./studio
import ./swatch { Swatch }

pub view BrushPanel() {
  <section class="panel">
    <h2>"Brush"</h2>
    <div class="swatches" role="group" aria-label="Ink">
      for ink in Ink.all {
        <Swatch
          ink={ink}
          label="{ink.label} ink"
          is_chosen={hand.brush.ink == ink}
          on.choose={hand.take_ink(ink)}
        />
      }
    </div>
    <div class="segmented" role="group" aria-label="Width">
      for nib in Nib.all {
        <button
          aria-pressed={hand.brush.nib == nib}
          on.click={hand.take_brush(Brush { ..hand.brush, nib })}
        >
          {nib.label}
        </button>
      }
    </div>
    <Switch
      label="Draw inside echoes"
      tip="When it's off, you draw over the echoes, on the original page"
      is_on={hand.brush.draws_inside_echoes}
      on.flip={hand.take_brush(Brush { ..hand.brush, draws_inside_echoes: value })}
    />
    <Switch
      label="Border round the page"
      tip="A border echoes too, and shows the shape of the tunnel"
      is_on={saving.scene.has_border}
      on.flip={studio.set_border(value)}
    />
  </section>
}

// The pointer rests on the label, but the focus goes to the input, so both have the tip.
view Switch(label: Str, tip: Str, is_on: Bool, on.flip: Bool) {
  <label data-tip={tip}>
    <input
      type="checkbox"
      role="switch"
      data-tip={tip}
      checked={is_on}
      on.change={on.flip(checked)}
    />
    {label}
  </label>
}
