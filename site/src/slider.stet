// `on.slide` comes for each value on the way, and `on.release` when the thumb is let go.
pub view Slider(
  label: Str,
  amount: Int,
  least: Int,
  most: Int,
  unit: Str = "",
  on.slide: Int,
  on.release,
) {
  <label class="slider">
    <span>{label}</span>
    <input
      type="range"
      aria-label={label}
      min={least}
      max={most}
      value={amount}
      on.input={on.slide(value)}
      on.change={on.release()}
    />
    <span class="reading">"{amount}{unit}"</span>
  </label>
}
