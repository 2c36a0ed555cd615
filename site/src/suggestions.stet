// Cameras that the page chooses by itself.
import ./camera { Camera }
import ./rig { Rig }

const spare_cameras = [
  Camera { scale: 0.8, tilt: 12.0, shift: :rainbow },
  Camera { x: 230.0, y: -200.0, scale: 0.4, tilt: 30.0, shift: :tint(:blue), strength: 50 },
  Camera { x: -230.0, y: -200.0, scale: 0.4, tilt: -30.0, shift: :tint(:green), strength: 50 },
  Camera { y: 260.0, scale: 0.4, tilt: 180.0, shift: :tint(:gold), strength: 50 },
]

// A camera to add, in a place where it won't hide one that's there.
pub fn spare_camera(rig: Rig) -> Camera {
  spare_cameras.first_where(
    spare => rig.mounts.all(mount => mount.camera.center() != spare.center())
  ) else spare_cameras[0]
}
