import ./colors { Ink }
import ./lens { Lens }
import ./rig { Rig }

// `width` is the width under the pointer. The original of a mark in an echo has to be wider than
// that, and `widest` keeps it from blotting out the page, so a line tapers in the smallest echoes.
pub table Nib | label: Str | width: F64 | widest: F64 {
  fine        | "Fine"     | 4.0        | 8.0
  medium      | "Medium"   | 8.0        | 16.0
  bold        | "Bold"     | 18.0       | 40.0
}

pub data Brush { ink: Ink = :pink, nib: Nib = :medium, draws_inside_echoes: Bool = true }

// The width of the original, for a mark in an echo of this scale.
pub fn Brush.original_width(self, scale: F64) -> F64 { min(@nib.width / scale, @nib.widest) }

// The lenses that this brush's marks are traced back through.
pub fn Brush.lenses(self, rig: Rig) -> List<Lens> {
  if @draws_inside_echoes { rig.lenses() } else { [] }
}
