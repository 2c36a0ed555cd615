import ./camera { Coordinate }
import ./plane { distance, share_nearest }

// Its lines, after checking that each box holds all the ink of those in it.
fn checked_lines(thicket: Thicket) -> List<Line> {
  lines = thicket.lines + thicket.halves.flat_map(half => checked_lines(half))
  for line in lines {
    for end in [line.from, line.to] {
      if thicket.gap_to(end - line.radius) > 0.0 or thicket.gap_to(end + line.radius) > 0.0 {
        panic("a line sticks out of its box")
      }
    }
  }

  lines
}

fn fullest_box(thicket: Thicket) -> Int {
  thicket.halves.map(half => fullest_box(half)).max() else thicket.lines.size
}

test "a thicket has each line once, inside every box round it" (
  paths: List<List<(Coordinate, Coordinate)>>,
) {
  var lines = List<Line>()
  for index, path in paths {
    lines += lines_of(
      Mark { ink: :gold, width: F64(index), points: path.map(((x, y)) => point(x, y)) },
      index,
    )
  }

  found = checked_lines(Thicket.of(lines))
  expect found.size == lines.size
  expect lines.all(
    line => found.count(other => other == line) == lines.count(other => other == line)
  )
}

test "a long line is shared among small boxes, and a pile of dots stays in one" {
  (step, fullest) = each((1.0, 8), (0.0, 1000))
  points = List.filled_by(1000, at => point(F64(at) * step, 0.0))
  expect fullest_box(Thicket.of(lines_of(Mark { ink: :gold, width: 8.0, points }, 0))) == fullest
}

test "no part of a line is nearer to a place than the one that's found" (
  from: (Coordinate, Coordinate),
  to: (Coordinate, Coordinate),
  x: Coordinate,
  y: Coordinate,
) {
  line = Line { from: point(from.0, from.1), to: point(to.0, to.1), radius: 1.0, mark: 0 }
  share = share_nearest(point(x, y), line.from, line.to)
  least = distance(line.from.mix(line.to, share), point(x, y))
  expect 0.0 <= share <= 1.0
  for step in 0..=50 {
    expect distance(line.from.mix(line.to, F64(step) / 50.0), point(x, y)) >= least - 1e-9
  }
}
