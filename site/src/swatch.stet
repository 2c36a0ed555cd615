import ./colors { Ink }

pub view Swatch(ink: Ink, label: Str, is_chosen: Bool, on.choose) {
  <button
    class="plain swatch"
    style.background-color={ink.color}
    aria-label={label}
    aria-pressed={is_chosen}
    data-tip={label}
    on.click={on.choose()}
  ></button>
}
