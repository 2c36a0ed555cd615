import ./lens { Fade, Scale, Tilt }
import ./plane { distance, point }

fn is_at(found: Trace, x: F64, y: F64) -> Bool { distance(found.original, point(x, y)) < 1e-6 }

test "outside every camera, the original is under the pointer" {
  expect trace([], point(3.0, 4.0)) == Trace { original: point(3.0, 4.0) }
  found = trace([Lens(point(0.0, 0.0), 0.5)], point(251.0, 0.0))
  expect found == Trace { original: point(251.0, 0.0) }
}

test "an echo of an echo is traced all the way back" {
  found = trace([Lens(point(0.0, 0.0), 0.5)], point(100.0, -20.0))
  expect is_at(found, 400.0, -80.0) and found.route == [0, 0] and found.scale == 0.25
}

test "where cameras overlap, the one on top is used" {
  (left, right) = (Lens(point(-100.0, 0.0), 0.25), Lens(point(100.0, 0.0), 0.25))
  expect is_at(trace([left, right], point(0.0, 0.0)), -400.0, 0.0)
  expect is_at(trace([right, left], point(0.0, 0.0)), 400.0, 0.0)
}

test "the one on top is used inside an echo too, and the route runs from the original" {
  (left, right) = (Lens(point(-100.0, 0.0), 0.25), Lens(point(100.0, 0.0), 0.25))
  found = trace([left, right], point(-100.0, 0.0))
  expect is_at(found, -400.0, 0.0) and found.route == [1, 0]
}

test "tracing the pin stops at the smallest echo that can be drawn in" (scale: Scale, tilt: Tilt) {
  lens = Lens(point(5.0, -5.0), scale, tilt: tilt)
  found = trace([lens], lens.pin())
  expect found.scale >= 0.05 and found.scale * lens.scale() < 0.05
  expect found.scale.is_near(scale.powi(found.route.size), 1e-9)
}

test "tracing goes as far as an echo that keeps just a quarter, by the fades of all on its way" {
  (outer, inner, generations) = each(
    (50, 50, 2),
    (50, 0, 4),
    (0, 50, 3),
    (50, 30, 2),
    (50, 29, 3),
    (49, 49, 2),
    (30, 30, 3),
    (29, 29, 4),
  )

  // The way back from here is through the left camera, and then the right one three times.
  lenses = [
    Lens(point(-250.0, 0.0), 0.5, fade: Fade(outer)),
    Lens(point(250.0, 0.0), 0.5, fade: Fade(inner)),
  ]
  expect trace(lenses, point(-10.0, 0.0)).route.size == generations
}
