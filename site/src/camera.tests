import ./plane { distance }

expect Camera {}.scaled_to(1.0).scale == 0.95
expect Camera {}.scaled_to(0.0).scale == 0.1
expect Camera {}.tilted_to(180.0).tilt == 180.0
expect Camera {}.tilted_to(190.0).tilt == -170.0
expect Camera {}.tilted_to(-350.0).tilt == 10.0
expect Camera {}.moved_to(point(900.0, -20.0)).center() == point(500.0, -20.0)

test "a camera can be pinned at a place near the middle" (camera: Camera) {
  pinned = camera.pinned_at(point(150.0, -90.0))
  expect distance(pinned.lens().pin(), point(150.0, -90.0)) < 1e-6
  expect pinned.moved_to(camera.center()) == camera
}
