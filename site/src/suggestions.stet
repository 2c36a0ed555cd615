// Cameras that the page chooses by itself.
import random { Rng }

import ./camera { Camera }
import ./colors { Shift }
import ./rig { Rig }
import ./shapes { toward }

const spare_cameras = [
  Camera { scale: 0.8, tilt: 12.0, shift: :rainbow },
  Camera { x: 230.0, y: -200.0, scale: 0.4, tilt: 30.0, shift: :tint(:blue), amount: 50 },
  Camera { x: -230.0, y: -200.0, scale: 0.4, tilt: -30.0, shift: :tint(:green), amount: 50 },
  Camera { y: 260.0, scale: 0.4, tilt: 180.0, shift: :tint(:gold), amount: 50 },
]

// A camera to add, in a place where it won't hide one that's there.
pub fn spare_camera(rig: Rig) -> Camera {
  spare_cameras.first_where(
    spare => rig.mounts.all(mount => mount.camera.center() != spare.center())
  ) else spare_cameras[0]
}

// The cameras' areas add up to a little less than the page's. With more, the echoes would pile up
// into a solid blot, and with much less they would scatter into dust.
const scale_sets: List<List<F64>> = [
  [0.92],
  [0.88, 0.3],
  [0.78, 0.48],
  [0.65, 0.65],
  [0.8, 0.32, 0.32],
  [0.52, 0.52, 0.52],
  [0.7, 0.33, 0.33, 0.33],
]

const shifts: List<Shift> = [
  :rainbow, :tint(:gold), :tint(:pink), :tint(:violet), :tint(:blue), :tint(:green),
]

pub fn random_rig(seed: Int) -> Rig {
  var rng = random.new(seed)
  scales = scale_sets[rng.below(scale_sets.size)]
  first_turn = rng.float()
  var cameras = List<Camera>()
  for i, shift in rng.sample(shifts, scales.size) {
    turn = first_turn + F64(i) / F64(scales.size)
    cameras.push(random_camera(edit rng, scales[i], turn, shift))
  }

  Rig.of(cameras)
}

// A smaller camera has room to go further from the middle, and has fewer echoes to shift colors in.
fn random_camera(edit rng: Rng, scale: F64, turn: F64, shift: Shift) -> Camera {
  amount = ((1.0 - scale) * 90.0).to_int_clamped(low: 10, high: 60)
  center = toward(turn) * (1.0 - scale) * (350.0 + 130.0 * rng.float())
  camera = Camera { is_mirrored: scale < 0.7 and rng.chance(0.25), shift, amount }
  camera.scaled_to(scale).tilted_to(F64(rng.between(-100, 100))).moved_to(center)
}
