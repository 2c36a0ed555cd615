import ./colors { Ink }
import ./lens { Lens }
import ./rig { Rig }

// `width` is the width under the pointer. The original of a mark in an echo has to be wider than
// that, and `widest` keeps it from blotting out the page, so a line tapers in the smallest echoes.
pub table Nib | label: Str | width: F64 | widest: F64 {
  fine        | "Fine"     | 4.0        | 8.0
  medium      | "Medium"   | 8.0        | 16.0
  bold        | "Bold"     | 18.0       | 40.0
}

// A line tapers no further than this, even if its original has to be wider than `widest`. Each
// generation blurs it a little, and a thinner dot would be all but gone when it got to the pointer.
const thinnest = 2.0

pub data Brush { ink: Ink = :pink, nib: Nib = :medium, draws_inside_echoes: Bool = true }

// The width of the original, for a mark in an echo of this scale.
pub fn Brush.original_width(self, scale: F64) -> F64 {
  // The mark is neither too thin to see nor wider than the nib, and its original isn't a blot.
  claim if 0.05 <= scale <= 1.0 { 1.999 <= result * scale <= @nib.width + 0.001 }
  claim if 0.05 <= scale <= 1.0 { result <= 40.001 }

  max(min(@nib.width / scale, @nib.widest), thinnest / scale)
}

// The lenses that this brush's marks are traced back through.
pub fn Brush.lenses(self, rig: Rig) -> List<Lens> {
  if @draws_inside_echoes { rig.lenses() } else { [] }
}
