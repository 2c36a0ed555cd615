import json

import ./plane { distance }

expect Camera {}.scaled_to(1.0).scale == 0.95
expect Camera {}.scaled_to(0.0).scale == 0.1
expect Camera {}.tilted_to(180.0).tilt == 180.0
expect Camera {}.tilted_to(190.0).tilt == -170.0
expect Camera {}.tilted_to(-350.0).tilt == 10.0
expect Camera {}.moved_to(point(900.0, -20.0)).center() == point(500.0, -20.0)

test "a camera can be pinned at a place near the middle" (camera: Camera) {
  pinned = camera.pinned_at(point(150.0, -90.0))
  expect distance(pinned.lens().pin(), point(150.0, -90.0)) < 1e-6
  expect pinned.moved_to(camera.center()) == camera
}

test "an echo has just the place, size, tilt and mirroring that were chosen" (camera: Camera) {
  (lens, angle) = (camera.lens(), camera.tilt.to_radians())
  right =
    point(angle.cos(), angle.sin()) * camera.scale * (if camera.is_mirrored { -1.0 } else { 1.0 })
  down = point(-angle.sin(), angle.cos()) * camera.scale
  for (x, y) in [(0.0, 0.0), (500.0, 0.0), (-200.0, 500.0)] {
    expect distance(lens.show(point(x, y)), point(camera.x, camera.y) + right * x + down * y) < 1e-6
  }
}

test "a camera that was saved with no fade has none, and one outside 0 to 50 isn't read" {
  earlier =
    `{"x":0,"y":0,"scale":0.5,"tilt":0,"is_mirrored":false,"shift":"unchanged","strength":25`
  expect json.decode<Camera>(earlier + "}").fade == 0
  expect ["-1", "0", "50", "51", "2.5"].map(
    fade => json.try_decode<Camera>(earlier + `,"fade":` + fade + "}")?.fade
  ) == [none, 0, 50, none, none]
}
