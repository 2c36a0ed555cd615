// A stroke turns the path of the pointer into marks on the original page. Each time that it crosses
// into another echo, its original jumps to another part of the page, and so begins a new mark.
import ./brush { Brush }
import ./lens { Lens }
import ./plane { Point, distance, is_on_page }
import ./rig { Rig }
import ./scene { Mark }
import ./trace { Trace, trace }

// The pointer's path is traced at steps this long, so a gap between two marks is too small to see.
const step_length = 0.5
const most_steps = 20_000

pub type Stroke {
  brush: Brush,
  lenses: List<Lens>,
  pointer: Point? = none,
  pub readonly marks: List<Mark> = [],
}

// A straight piece of a stroke. Its `echo` is under the pointer, this many generations later.
pub data Dash { original: Mark, echo: Mark, generations: Int }

// A straight part of the pointer's path that stays in one echo.
type Run { from: Point, to: Point, first: Trace, last: Trace }

pub fn Stroke.new(brush: Brush, rig: Rig) -> Stroke { Stroke { brush, lenses: brush.lenses(rig) } }

// The first call makes a dot, and each later one draws a straight line on from there.
pub fn Stroke.draw_to(edit self, target: Point) -> List<Dash> {
  runs = runs_between(@lenses, @pointer else target, target)
  for run in runs {
    if run.from != @pointer {
      width = @brush.original_width(run.first.scale)
      @marks.push(Mark { ink: @brush.ink, width, points: [run.first.original] })
    }

    if run.to != run.from { @marks[@marks.size - 1].points.push(run.last.original) }
  }

  @pointer = target
  runs.map(run => run.dash(@brush))
}

fn Run.dash(self, brush: Brush) -> Dash {
  width = brush.original_width(@first.scale)
  Dash {
    original: Mark { ink: brush.ink, width, points: [@first.original, @last.original] },
    echo: Mark { ink: brush.ink, width: width * @first.scale, points: [@from, @to] },
    generations: @first.route.size,
  }
}

// Whatever part of the line is off the page is left out.
fn runs_between(lenses: [Lens], from: Point, to: Point) -> List<Run> {
  steps = (distance(from, to) / step_length).ceil().to_int_clamped(1, most_steps)
  var runs = List<Run>()
  for step in 0..=steps {
    place = if step == steps { to } else { from.mix(to, F64(step) / F64(steps)) }
    if not is_on_page(place) { continue }
    found = trace(lenses, place)
    if runs.last()?.last.route == found.route {
      edit run = runs[runs.size - 1]
      run.to = place
      run.last = found
    } else {
      runs.push(Run { from: place, to: place, first: found, last: found })
    }
  }

  runs
}
