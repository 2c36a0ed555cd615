import math { tau }

import ./plane { point }

// The places that a line goes through, for a pointer that reports these at even intervals.
fn line_along(
  places: [Point],
  every_ms: F64,
  pixel: F64 = 1.0,
  is_rounded: Bool = false,
) -> List<Point> {
  var trail = Trail(), line = List<Point>()
  for i, place in places {
    line += trail.add(Report { place, ms: F64(i) * every_ms, pixel, is_rounded })
  }

  if trail.catch_up() is some(end) { line.push(end) }
  line
}

fn along_x(xs: [F64]) -> List<Point> { xs.map(x => point(x, 0.0)) }

test "a pointer that reports 60 times a second keeps every place, even in a straight line" {
  places = along_x([0.0, 0.1, 5.0, 300.0])
  expect line_along(places, 16.0) == places
}

test "a quick pointer keeps the place where it turns back, and where it stops" {
  expect line_along(along_x([0.0, 5.0, 10.0, 5.0, 3.0]), 1.0) == along_x([0.0, 10.0, 3.0])
}

test "a mouse that moves by whole pixels keeps about 60 places a second, however often it reports" {
  (count, pixel, radius) = (each(125, 1000, 8000), each(0.8, 1.3, 2.7), each(10.0, 200.0, 480.0))
  places = List.filled_by(count, i => {
    angle = tau * F64(i) / F64(count)
    point((angle.cos() * radius / pixel).round(), (angle.sin() * radius / pixel).round()) * pixel
  })

  expect 62 <= line_along(places, 1000.0 / F64(count), pixel: pixel, is_rounded: true).size <= 90
}

type Step = Int where -4 <= it <= 4
type Interval = Int where 0 <= it <= 20

// This tries places all along the line, so it shares no geometry with the trail.
fn is_near_line(place: Point, line: [Point], reach: F64) -> Bool {
  for i, to in line {
    for step in 0..=500 {
      if distance(place, line[max(i - 1, 0)].mix(to, F64(step) / 500.0)) < reach { return true }
    }
  }

  false
}

test "a line starts and ends with its path, never leaves it, and passes close by all of it" (
  steps: List<(Step, Step)>,
  every_ms: Interval,
) {
  var path: List<Point> = [point(0.0, 0.0)]
  for (x, y) in steps { path.push(path[path.size - 1] + point(F64(x), F64(y)) * 0.7) }
  (pixel, reach) = each((0.8, 1.1), (3.0, 2.0))
  line = line_along(path, F64(every_ms), pixel: pixel)
  expect line.first() == path.first() and line.last() == path.last()
  expect line.all(place => path.has(place)) and path.all(place => is_near_line(place, line, reach))
}
