// Ready-made scenes to start from.
import ./camera { Camera }
import ./plane { Point, point }
import ./rig { Rig }
import ./scene { Mark, Scene }
import ./shapes { arc, circle, leaf, star, toward }

pub table Preset | label: Str {
  spiral         | "Spiral"
  tunnel         | "Tunnel"
  fern           | "Fern"
  tree           | "Tree"
  bloom          | "Bloom"
  shells         | "Shells"
  triangle       | "Triangle"
  frost          | "Frost"
  blank          | "Blank"
}

pub fn Preset.scene(self) -> Scene {
  match self {
    :spiral => spiral()
    :tunnel => tunnel()
    :fern => fern()
    :tree => tree()
    :bloom => bloom()
    :shells => shells()
    :triangle => triangle()
    :frost => frost()
    :blank => blank()
  }
}

fn spiral() -> Scene {
  Scene {
    rig: Rig.of([Camera { scale: 0.91, tilt: 19.0, shift: :rainbow, amount: 11 }]),
    marks: [
      Mark { ink: :gold, width: 7.0, points: star(toward(0.1) * 500.0, 78.0) },
      Mark { ink: :pink, width: 7.0, points: circle(toward(0.35) * 500.0, 20.0) },
      Mark { ink: :blue, width: 7.0, points: circle(toward(0.6) * 500.0, 66.0) },
      Mark { ink: :violet, width: 7.0, points: circle(toward(0.85) * 500.0, 20.0) },
    ],
  }
}

fn tunnel() -> Scene {
  (left, right) = (point(-470.0, 480.0), point(470.0, 480.0))
  doorway = [left] + arc(point(-470.0, -250.0), point(470.0, -250.0), -0.24) + [right, left]
  Scene {
    rig: Rig.of([Camera { x: 24.0, y: -4.0, scale: 0.88, tilt: 6.0, shift: :rainbow, amount: 20 }]),
    marks: [Mark { ink: :blue, width: 10.0, points: doorway }],
  }
}

fn fern() -> Scene {
  (root, fork) = (point(-80.0, 480.0), point(-84.0, 325.0))
  cameras = [
    Camera { scale: 0.86, tilt: 4.5, shift: :tint(:gold), amount: 7 },
    Camera { scale: 0.33, tilt: -72.0, shift: :tint(:green), amount: 35 },
    Camera { scale: 0.36, tilt: 78.0, is_mirrored: true, shift: :tint(:green), amount: 55 },
  ]

  plant(cameras, root, fork, Mark { ink: :green, width: 10.0, points: arc(root, fork, -0.01) })
}

fn tree() -> Scene {
  (root, fork) = (point(5.0, 440.0), point(5.0, 180.0))
  cameras = [
    Camera { scale: 0.72, tilt: -22.0, shift: :tint(:pink), amount: 20 },
    Camera { scale: 0.68, tilt: 32.0, shift: :tint(:gold), amount: 14 },
  ]

  plant(cameras, root, fork, Mark { ink: :violet, width: 28.0, points: arc(root, fork, 0.06) })
}

// Places each camera so that its echo of the stem grows out of the fork.
fn plant(cameras: [Camera], root: Point, fork: Point, stem: Mark) -> Scene {
  branches = cameras.map(camera => camera.moved_to(fork - camera.lens().show(root)))
  Scene { rig: Rig.of(branches), marks: [stem] }
}

// The tilt is the golden angle, by which a real flower spaces its petals.
fn bloom() -> Scene {
  (base, tip) = (toward(0.125) * 285.0, toward(0.125) * 512.0)
  Scene {
    rig: Rig.of([Camera { scale: 0.95, tilt: 137.5, shift: :tint(:gold), amount: 5 }]),
    marks: [
      Mark { ink: :pink, width: 9.0, points: leaf(base, tip, 0.38) },
      Mark { ink: :violet, width: 7.0, points: leaf(base, base.mix(tip, 0.65), 0.25) },
    ],
  }
}

fn shells() -> Scene {
  Scene {
    rig: Rig.of([
      Camera { x: -40.0, y: 20.0, scale: 0.92, tilt: 32.0, shift: :rainbow, amount: 17 },
      Camera { x: 280.0, y: -340.0, scale: 0.22, tilt: 150.0, shift: :rainbow, amount: 10 },
    ]),
    marks: [Mark { ink: :gold, width: 9.0, points: circle(point(272.0, -332.0), 122.0) }],
  }
}

fn triangle() -> Scene {
  Scene {
    rig: Rig.of([
      Camera { y: -199.0, shift: :tint(:gold), amount: 55 },
      Camera { x: -230.0, y: 199.0, shift: :tint(:pink), amount: 55 },
      Camera { x: 230.0, y: 199.0, shift: :tint(:blue), amount: 55 },
    ]),
    marks: [Mark { ink: :white, width: 14.0, points: circle(point(0.0, 133.0), 126.0) }],
  }
}

fn frost() -> Scene {
  Scene {
    rig: Rig.of([
      Camera { y: -270.0, scale: 0.44, tilt: 20.0, shift: :tint(:blue), amount: 40 },
      Camera { x: 270.0, scale: 0.44, tilt: 20.0, shift: :tint(:violet), amount: 40 },
      Camera { y: 270.0, scale: 0.44, tilt: 20.0, shift: :tint(:blue), amount: 40 },
      Camera { x: -270.0, scale: 0.44, tilt: 20.0, shift: :tint(:violet), amount: 40 },
    ]),
    marks: [0.0, 0.25, 0.5, 0.75].map(turn => Mark {
      ink: :white,
      width: 12.0,
      points: arc(point(0.0, 0.0), toward(turn) * 270.0, -0.1),
    }),
  }
}

fn blank() -> Scene {
  Scene { rig: Rig.of([Camera { scale: 0.8, tilt: 10.0, shift: :rainbow }]), has_border: true }
}
