// Ready-made scenes to start from.
import ./camera { Camera }
import ./plane { point }
import ./rig { Rig }
import ./scene { Mark, Scene }
import ./shapes { circle }

pub fn spiral() -> Scene {
  Scene {
    rig: Rig.of([
      Camera { x: -16.0, y: 12.0, scale: 0.92, tilt: 32.0, shift: :rainbow, strength: 17 },
      Camera { x: 300.0, y: -300.0, scale: 0.24, tilt: 150.0, shift: :rainbow, strength: 10 },
    ]),
    marks: [Mark { ink: :gold, width: 8.0, points: circle(point(300.0, -300.0), 112.0) }],
  }
}
