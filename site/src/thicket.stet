// A thicket sorts a drawing's straight lines into boxes within boxes, so that a search near one
// place can pass over nearly all of them.
import ./plane { Point, point }
import ./scene { Mark }

const lines_in_a_box = 8

// A straight piece of the scene's mark with this index. Its ink reaches `radius` to each side and
// past each end. It was drawn once `born` generations had passed.
pub data Line { from: Point, to: Point, radius: F64, mark: Size, born: Int = 0 }

// All of its ink is between the corners `low` and `high`. It has either lines or two halves.
pub data Thicket { low: Point, high: Point, lines: List<Line> = [], halves: List<Thicket> = [] }

// A dot at the mark's first point, and then a line to each of the others.
pub fn lines_of(mark: Mark, index: Size) -> List<Line> {
  List.filled_by(mark.points.size, at => Line {
    from: mark.points[max(at - 1, 0)],
    to: mark.points[at],
    radius: mark.width / 2.0,
    mark: index,
  })
}

pub fn Thicket.of(take lines: List<Line>) -> Thicket {
  if lines.size <= lines_in_a_box { return box_of(lines) }
  count = F64(lines.size)
  (x, y) = (lines.sum(middle_x) / count, lines.sum(middle_y) / count)
  is_wide = lines.sum(line => (middle_x(line) - x).abs() - (middle_y(line) - y).abs()) > 0.0
  var before = List<Line>(), after = List<Line>()
  for line in lines {
    is_before = if is_wide { middle_x(line) < x } else { middle_y(line) < y }
    if is_before { before.push(line) } else { after.push(line) }
  }

  // Lines that all have the same middle can't be parted.
  if before.is_empty() or after.is_empty() { return box_of(lines) }
  (first, second) = (Thicket.of(before), Thicket.of(after))
  Thicket {
    low: first.low.min(second.low),
    high: first.high.max(second.high),
    halves: [first, second],
  }
}

fn box_of(take lines: List<Line>) -> Thicket {
  var low = lines.first()?.from else point(0.0, 0.0)
  var high = low
  for line in lines {
    low = low.min(line.from.min(line.to) - line.radius)
    high = high.max(line.from.max(line.to) + line.radius)
  }

  Thicket { low, high, lines }
}

// None of its ink is nearer than this to the place.
pub fn Thicket.gap_to(self, place: Point) -> F64 { gap_to_box(place, @low, @high) }

pub fn gap_to_box(place: Point, low: Point, high: Point) -> F64 {
  across = max(max(low.x - place.x, place.x - high.x), 0.0)
  down = max(max(low.y - place.y, place.y - high.y), 0.0)
  (across * across + down * down).sqrt()
}

fn middle_x(line: Line) -> F64 { (line.from.x + line.to.x) / 2.0 }

fn middle_y(line: Line) -> F64 { (line.from.y + line.to.y) / 2.0 }
