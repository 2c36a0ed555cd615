// A mouse may report a thousand places a second, and keeping them all would soon fill storage. A
// trail picks the ones that a line needs. It goes by when they were reported, and not by when the
// page heard of them.
import ./plane { Point, distance, share_nearest }

// A smooth line gets a place this often, which is a little over 60 a second.
const interval_ms = 15.0

// `pixel` is the size of a pixel in the page's units, and `is_rounded` is for a place on a whole
// one.
pub data Report { place: Point, ms: F64, pixel: F64, is_rounded: Bool = false }

// How far from this place the line may pass. A mouse that moves by whole pixels makes stairs of a
// slope, which aren't worth keeping however large the pixels are.
fn Report.slack(self) -> F64 {
  claim result < 2.0 or (@is_rounded and identical(result, 1.25 * @pixel))

  stair = 1.25 * @pixel
  if @is_rounded or stair < 1.9 { stair } else { 1.9 }
}

// The line has got to `reached`, and `waiting` has what's been reported since.
pub type Trail { reached: Report? = none, waiting: List<Report> = [] }
  // Whenever the line goes on to the latest place, it passes close by all the others.
  claim if @reached is some(from) and @waiting.last() is some(to) {
    every skipped in @waiting[..@waiting.size - 1] {
      gap_to_line(skipped.place, from.place, to.place) <= skipped.slack()
    }
  }

pub fn Trail.new() -> Trail { Trail {} }

// Returns the places that the line should go on to now.
pub fn Trail.add(edit self, report: Report) -> List<Point> {
  var places = List<Point>()
  if @reached is some(from) and not passes_by(@waiting, from, report) {
    if @catch_up() is some(corner) { places.push(corner) }
  }

  @waiting.push(report)
  is_early = @reached is some(last) and report.ms - last.ms < interval_ms
  if not is_early and @catch_up() is some(latest) { places.push(latest) }
  places
}

// Returns the latest place, unless the line has already got there.
pub fn Trail.catch_up(edit self) -> Point? {
  latest = try @waiting.pop()
  self = Trail { reached: latest }
  latest.place
}

fn passes_by(reports: [Report], from: Report, to: Report) -> Bool {
  reports.all(report => gap_to_line(report.place, from.place, to.place) <= report.slack())
}

fn gap_to_line(place: Point, from: Point, to: Point) -> F64 {
  distance(place, from.mix(to, share_nearest(place, from, to)))
}
