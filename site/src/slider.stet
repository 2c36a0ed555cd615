// `on.slide` comes for each value on the way, and `on.release` when the thumb or the key is let go.
pub view Slider(
  label: Str,
  amount: Int,
  least: Int,
  most: Int,
  unit: Str = "",
  on.slide: Int,
  on.release,
) {
  var has_slid = false

  // The browser reports a change for each repeat of a key that's held.
  var is_key_down = false

  fn release() {
    @is_key_down = false
    if replace(edit @has_slid, false) { on.release() }
  }

  <label class="slider">
    <span>{label}</span>
    <input
      type="range"
      aria-label={label}
      min={least}
      max={most}
      value={amount}
      on.input={
        @has_slid = true
        on.slide(value)
      }
      on.change={if not @is_key_down { release() }}
      on.keydown={@is_key_down = true}
      on.keyup={release()}
      on.pointerup={release()}
      on.pointercancel={release()}
      on.blur={release()}
    />
    <span class="reading">"{amount}{unit}"</span>
  </label>
}
