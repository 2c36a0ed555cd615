import ./plane { distance }

fn is_near(a: Point, b: Point) -> Bool { distance(a, b) < 1e-6 }

test "a lens shrinks the page, turns it clockwise, and puts its middle at the lens's center" {
  lens = Lens(point(100.0, 50.0), 0.5, tilt: 90.0)
  expect is_near(lens.show(point(0.0, 0.0)), point(100.0, 50.0))
  expect is_near(lens.show(point(200.0, 40.0)), point(80.0, 150.0))
  expect lens.scale().is_near(0.5, 1e-12)
}

test "a mirrored lens swaps left and right before it turns" {
  lens = Lens(point(100.0, 50.0), 0.5, tilt: 90.0, is_mirrored: true)
  expect is_near(lens.show(point(200.0, 40.0)), point(80.0, -50.0))
}

test "a tilted lens covers its own rectangle, and not the upright one" {
  lens = Lens(point(0.0, 0.0), 0.5, tilt: 45.0)
  expect lens.covers(point(350.0, 0.0))
  expect not lens.covers(point(355.0, 0.0)) and not lens.covers(point(200.0, 200.0))
}

test "the echoes of any place close in on the pin" (scale: Scale, tilt: Tilt, is_mirrored: Bool) {
  lens = Lens(point(120.0, -310.0), scale, tilt: tilt, is_mirrored: is_mirrored)
  var echo = point(-500.0, 500.0)
  for _ in 0..600 { echo = lens.show(echo) }
  expect is_near(echo, lens.pin())
}
