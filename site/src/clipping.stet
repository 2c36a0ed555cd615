// Each camera cuts off what's past the edge of its sheet, and so does the page. These work out
// what's left of an original's ink at the end of a route.
import ./lens { Lens }
import ./plane { Point, distance, half_page, half_sheet, share_nearest }
import ./thicket { Line, Thicket }

// Where a part of a line begins and ends, from 0 to 1.
type Span = (F64, F64)

// Whether a circle round the thicket falls wholly past some edge on its way.
pub fn is_cut_off(lenses: [Lens], route: [Size], thicket: Thicket) -> Bool {
  center = thicket.low.mix(thicket.high, 0.5)
  shown_part(lenses, route, center, center, radius: distance(center, thicket.high)) is none
}

// How far a place on the original page is from what shows of a line's ink. Where an edge cuts off
// the nearest ink, this can be too much, by up to about half the line's width.
pub fn gap_to_shown(lenses: [Lens], route: [Size], line: Line, place: Point) -> F64? {
  nearest = share_nearest(place, line.from, line.to)
  direct = gap_from(lenses, route, line, nearest, place)
  (first, last) = shown_part(lenses, route, line.from, line.to) else return direct
  if first <= nearest <= last { return direct }

  // This is just short of the cut, so that rounding can't put it outside.
  inset = (last - first) * 1e-9
  cut = if nearest < first { first + inset } else { last - inset }
  from_cut = gap_from(lenses, route, line, cut, place) else return direct
  min(from_cut, direct else from_cut)
}

// The ink goes from this share of the way along the line toward the place, unless it's cut off
// first.
fn gap_from(lenses: [Lens], route: [Size], line: Line, share: F64, place: Point) -> F64? {
  middle = line.from.mix(line.to, share)
  apart = distance(middle, place)
  edge = if apart <= line.radius { place } else { middle.mix(place, line.radius / apart) }
  (_, shown) = try shown_part(lenses, route, middle, edge)
  apart - min(apart, line.radius) * shown
}

// The part of a line that never goes further past an edge than its radius.
fn shown_part(lenses: [Lens], route: [Size], from: Point, to: Point, radius: F64 = 0.0) -> Span? {
  var start = from, end = to, margin = radius, part = (0.0, 1.0)
  for index in route {
    part = try part_within(start, end, part, half_sheet + margin)
    start = lenses[index].show(start)
    end = lenses[index].show(end)
    margin *= lenses[index].scale()
  }

  part_within(start, end, part, half_page + margin)
}

fn part_within(from: Point, to: Point, part: Span, reach: F64) -> Span? {
  part_between(from.y, to.y, try part_between(from.x, to.x, part, reach), reach)
}

fn part_between(from: F64, to: F64, part: Span, reach: F64) -> Span? {
  if from.abs() <= reach and to.abs() <= reach { return part }
  if from == to { return none }
  (low, high) = ((-reach - from) / (to - from), (reach - from) / (to - from))
  (first, last) = (max(part.0, min(low, high)), min(part.1, max(low, high)))
  if first <= last { (first, last) } else { none }
}
