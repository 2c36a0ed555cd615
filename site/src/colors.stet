// The colors that marks are drawn in, and the ways that a camera can shift them.
import json { Json }

pub const paper_color = "#0b0a14"

pub table Ink | label: Str | color: Literal {
  white       | "White"    | "#fff6e8"
  gold        | "Gold"     | "#ffd23f"
  coral       | "Coral"    | "#ff7a4d"
  pink        | "Pink"     | "#ff4fa7"
  violet      | "Violet"   | "#9a6bff"
  blue        | "Blue"     | "#3dc2ff"
  green       | "Green"    | "#4cf09a"
}

pub Ink is Json

// A rainbow turns each echo's hue further round the color wheel, and a tint mixes an ink into it.
pub type Shift = unchanged | rainbow | tint(Ink)
pub Shift is Json

// For a tint, the percentage of ink that's mixed in. For a rainbow, the degrees that the hue turns.
pub type Amount = Int where 1 <= it <= 100
