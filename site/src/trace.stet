// Tracing follows the pointer back through the echoes that it's in, to the original page.
import ./lens { Lens, always_shrinks }
import ./plane { Point, distance_squared, is_on_page, is_within }
import ./route { Route }

// A tunnel has no end, so tracing stops before an echo that's under a twentieth of the page across.
// In one that small, a twitch of the hand would be a line across the whole original.
const smallest_traced_echo = 0.05

// It also stops before one that keeps less of the ink's strength than this, where a mark would
// hardly show.
const faintest_traced_echo = 0.25

// A mark at `original` has an echo under the pointer, by way of `route`. `scale` is how much it
// shrinks on the way, and `strength` is what the fades leave of it.
pub data Trace { original: Point, route: Route = [], scale: F64 = 1.0, strength: F64 = 1.0 }

// Lenses are listed from the bottom of the stack to the top.
pub fn topmost(lenses: [Lens], place: Point) -> Size? {
  claim (result is none) == every lens in lenses { not lens.covers(place) }
  claim if result is some(found) {
    found < lenses.size
      and lenses[found].covers(place)
      and every above in found + 1..lenses.size { not lenses[above].covers(place) }
  }

  lenses.find_last_where(lens => lens.covers(place))
}

pub fn trace(lenses: [Lens], pointer: Point) -> Trace {
  require is_on_page(pointer)

  // The mark lands under the pointer, to a hundredth of a unit.
  claim distance_squared(echo_of(lenses, result.route, result.original), pointer) <= 1e-4

  // It's never put off the page, where no camera would see it.
  claim is_on_page(result.original)

  // However the cameras fade it, it comes back with at least a quarter of its strength.
  claim strength_of_echo(lenses, result.route) >= 0.25
  claim result.strength == strength_of_echo(lenses, result.route)

  // With no fades, only its size can stop it.
  claim if lenses.all(lens => lens.fade == 0) { result.strength == 1.0 }

  // It's never traced through an echo that's too small for the brush. It stops for nothing but that
  // and faintness.
  claim 0.05 <= result.scale <= 1.0
  claim result.scale == size_of_echo(lenses, result.route)
  claim goes_no_further(lenses, result)

  // It arrives through the topmost camera, or directly if there's no camera under the pointer.
  claim result.route.last() == topmost(lenses, pointer)
  claim keeps_to_the_top(lenses, result.route, pointer)

  index = topmost(lenses, pointer) else return Trace { original: pointer }
  trace_through(lenses, index, pointer, lenses[index].scale(), lenses[index].strength())
}

// Steps back through one lens, and on through the topmost one at each place that it comes to.
fn trace_through(lenses: [Lens], index: Size, place: Point, scale: F64, strength: F64) -> Trace {
  proved require is_on_page(place) and topmost(lenses, place) == index
  proved require 0.05 <= scale <= 1.0 and 0.25 <= strength <= 1.0
  claim 0.05 <= result.scale <= 1.0 and result.strength >= 0.25
  claim result.scale == shrunk_by(lenses, result.route[..max(result.route.size - 1, 0)], scale)
  claim result.strength == faded_by(lenses, result.route[..max(result.route.size - 1, 0)], strength)
  claim if lenses.all(lens => lens.fade == 0) and strength == 1.0 { result.strength == 1.0 }
  claim goes_no_further(lenses, result)
  claim is_on_page(result.original) and result.route.last() == index
  claim is_near(echo_of(lenses, result.route, result.original), place)
  claim keeps_to_the_top(lenses, result.route, place)

  source = lenses[index].source_of(place)
  var found = Trace { original: source, scale, strength }
  if topmost(lenses, source) is some(next) {
    (smaller, fainter) = (scale * lenses[next].scale(), strength * lenses[next].strength())

    // Without this, the proof that it goes no further needs the longest search.
    prove 0.0 <= fainter <= 1.0
    if smaller >= smallest_traced_echo and fainter >= faintest_traced_echo {
      found = trace_through(lenses, next, source, smaller, fainter)
    }
  }

  proof stays_near(lenses[index], echo_of(lenses, found.route, found.original), source, place)
  found.route.push(index)
  found
}

// Where a place appears once it has been through each lens of a route in turn.
spec fn echo_of(lenses: [Lens], route: [Size], place: Point) -> Point {
  last = route.last() else return place
  lens = lenses.get(last) else return place
  lens.show(echo_of(lenses, route[..route.size - 1], place))
}

// The sizes of a route's lenses, multiplied together.
spec fn size_of_echo(lenses: [Lens], route: [Size]) -> F64 {
  last = route.last() else return 1.0
  lens = lenses.get(last) else return 1.0
  shrunk_by(lenses, route[..route.size - 1], lens.scale())
}

// A size, once it has been through each lens of a route.
spec fn shrunk_by(lenses: [Lens], route: [Size], size: F64) -> F64 {
  last = route.last() else return size
  lens = lenses.get(last) else return size
  shrunk_by(lenses, route[..route.size - 1], size * lens.scale())
}

// What the fades of a route's lenses leave of the ink, multiplied together.
spec fn strength_of_echo(lenses: [Lens], route: [Size]) -> F64 {
  last = route.last() else return 1.0
  lens = lenses.get(last) else return 1.0
  faded_by(lenses, route[..route.size - 1], lens.strength())
}

// A strength, once it has been through each lens of a route.
spec fn faded_by(lenses: [Lens], route: [Size], strength: F64) -> F64 {
  last = route.last() else return strength
  lens = lenses.get(last) else return strength
  faded_by(lenses, route[..route.size - 1], strength * lens.strength())
}

// Whether each step back along a route goes through the topmost lens at that step's place.
spec fn keeps_to_the_top(lenses: [Lens], route: [Size], place: Point) -> Bool {
  last = route.last() else return true
  lens = lenses.get(last) else return false
  topmost(lenses, place) == last
    and keeps_to_the_top(lenses, route[..route.size - 1], lens.source_of(place))
}

// Whether the original is outside every camera, or one more step back would be too small or too
// faint.
spec fn goes_no_further(lenses: [Lens], found: Trace) -> Bool {
  next = topmost(lenses, found.original) else return true
  found.scale * lenses[next].scale() < 0.05 or found.strength * lenses[next].strength() < 0.25
}

spec fn is_near(a: Point, b: Point) -> Bool {
  is_within(a, 600.0) and distance_squared(a, b) <= 1e-4
}

// Rounding errors don't build up along a route, since each lens shrinks the error so far.
proof fn stays_near(lens: Lens, rounded: Point, source: Point, place: Point) {
  require is_on_page(source), is_on_page(place), is_near(rounded, source)
  require is_within(lens.show(source) - place, 1e-10)
  claim is_near(lens.show(rounded), place)

  always_shrinks(lens, rounded, source)
  prove distance_squared(lens.show(rounded), lens.show(source)) <= 0.96e-4
  prove is_within(lens.show(rounded), 2000.0) and is_within(lens.show(source), 2000.0)
  nudge_stays_near(lens.show(rounded), lens.show(source), place)
}

proof fn nudge_stays_near(a: Point, b: Point, nudged: Point) {
  require is_within(a, 2000.0), is_within(b, 2000.0), is_on_page(nudged)
  require distance_squared(a, b) <= 0.96e-4, is_within(b - nudged, 1e-10)
  claim is_near(a, nudged)
}
