// Every camera shrinks the picture, so after enough generations the new echoes are too small to
// see.
import ./lens { Scale, least_scale }
import ./rig { Rig }

const page_diagonal = 1415.0

// How many generations it takes until an echo of the whole page is under one unit across, even by
// way of the largest camera each time.
pub fn generations_to_settle(rig: Rig) -> Int {
  claim every mount in rig.mounts { result >= generations_to_vanish(mount.camera.scale) }

  rig.mounts.map(mount => generations_to_vanish(mount.camera.scale)).max() else 0
}

fn generations_to_vanish(scale: Scale) -> Int {
  claim diagonal_after(result, scale) < 1.0
  claim terminates

  var diagonal = page_diagonal, generations = 0
  while diagonal >= 1.0 {
    invariant generations >= 0 and diagonal == diagonal_after(generations, scale)
    invariant 0.0 <= diagonal <= page_diagonal - 0.04 * F64(generations)
    decreases 40_000 - generations

    diagonal *= scale
    generations += 1
  }

  generations
}

spec fn diagonal_after(generations: Int, scale: F64) -> F64 {
  if generations <= 0 { 1415.0 } else { diagonal_after(generations - 1, scale) * scale }
}
