// A stroke turns the path of the pointer into marks on the original page. Each time that it crosses
// into another echo, its original jumps to another part of the page, and so begins a new mark.
import ./brush { Brush }
import ./lens { Lens }
import ./plane { Point, distance, is_on_page }
import ./rig { Rig }
import ./scene { Mark, Scene }
import ./trace { Trace, trace }
import ./trail { Report, Trail }

// The pointer's path is traced at steps this long, so a gap between two marks is too small to see.
const step_length = 0.5
const most_steps_in_a_line = 20_000

pub type Stroke {
  brush: Brush,
  lenses: List<Lens>,
  pub readonly number: Int,
  pointer: Point? = none,
  trail: Trail = Trail(),
  pub readonly marks: List<Mark> = [],
}

// A straight piece of a stroke. Its `echo` is under the pointer, this many generations later.
pub data Dash {
  original: Mark,
  echo: Mark,
  generations: Int,
  // The lenses that it was traced through. Unlike a route, these outlast a change to the stack.
  lenses: List<Lens> = [],
  // Which of its stroke's marks it's a piece of, and which of that mark's points it starts at.
  mark: Int = 0,
  start: Int = 0,
  // Which of the mark's points are new with it.
  added: List<Int> = [],
}

// Whether its echo will still come to where it was drawn, with these lenses on the page.
pub fn Dash.arrives_through(self, lenses: [Lens]) -> Bool {
  @lenses.all(lens => lenses.any(other => other.pose() == lens.pose()))
}

// Which of a scene's marks it's a piece of, given the scene's `stroke_starts`. Its ink may have
// been changed since.
pub fn Dash.mark_in(self, scene: Scene, starts: Map<Int, Int>) -> Size? {
  index = (try starts.get(try @original.stroke)) + @mark
  whole = try scene.marks.get(index)
  ends = [whole.points.get(@start), whole.points.get(@start + 1)]
  is_same = whole.stroke == @original.stroke
    and whole.width == @original.width
    and @original.points.all(place => ends[0] == place or ends[1] == place)
  if is_same { index } else { none }
}

// A straight part of the pointer's path that stays in one echo.
type Run { from: Point, to: Point, first: Trace, last: Trace }

pub fn Stroke.new(brush: Brush, rig: Rig, number: Int = 1) -> Stroke {
  Stroke { brush, lenses: brush.lenses(rig), number }
}

// Draws along the pointer's path. The last of it may wait for more, or for `catch_up`.
pub fn Stroke.follow(edit self, path: [Report]) -> List<Dash> {
  var dashes = List<Dash>()
  for report in path {
    for place in @trail.add(report) { dashes += @draw_to(place) }
  }

  dashes
}

pub fn Stroke.catch_up(edit self) -> List<Dash> {
  place = @trail.catch_up() else return []
  @draw_to(place)
}

// The first call makes a dot, and each later one draws a straight line on from there.
pub fn Stroke.draw_to(edit self, target: Point) -> List<Dash> {
  var dashes = List<Dash>()
  for run in runs_between(@lenses, @pointer else target, target) {
    if run.from != @pointer {
      width = @brush.original_width(run.first.scale)
      @marks.push(Mark { ink: @brush.ink, width, points: [run.first.original], stroke: @number })
    }

    dashes.push(@dash_along(run))
    if run.to != run.from { @marks[@marks.size - 1].points.push(run.last.original) }
  }

  @pointer = target
  dashes
}

// The dash that goes on from the end of the last mark.
fn Stroke.dash_along(self, run: Run) -> Dash {
  mark = @marks[@marks.size - 1]
  var added = List<Int>()
  if run.from != @pointer { added.push(0) }
  if run.to != run.from { added.push(mark.points.size) }
  Dash {
    original: Mark { ..mark, points: [run.first.original, run.last.original] },
    echo: Mark { ..mark, width: mark.width * run.first.scale, points: [run.from, run.to] },
    generations: run.first.route.size,
    lenses: run.first.route.map(index => @lenses[index]),
    mark: @marks.size - 1,
    start: mark.points.size - 1,
    added,
  }
}

// Whatever part of the line is off the page is left out.
fn runs_between(lenses: [Lens], from: Point, to: Point) -> List<Run> {
  steps = (distance(from, to) / step_length).ceil().to_int_clamped(1, most_steps_in_a_line)
  var runs = List<Run>()
  for step in 0..=steps {
    place = if step == steps { to } else { from.mix(to, F64(step) / F64(steps)) }
    if not is_on_page(place) { continue }
    found = trace(lenses, place)
    if runs.last()?.last.route == found.route {
      edit run = runs[runs.size - 1]
      run.to = place
      run.last = found
    } else {
      runs.push(Run { from: place, to: place, first: found, last: found })
    }
  }

  runs
}
