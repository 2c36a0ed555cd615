// Finds the ink that's in front under the pointer. Unlike tracing, it looks through every camera,
// since they're transparent, and so follows the pointer back along many routes at once.
import ./clipping { gap_to_shown, is_cut_off }
import ./lens { Lens }
import ./plane { Point, distance, half_page, half_sheet, point, share_nearest }
import ./route { Route, is_behind, starting_with }
import ./thicket { Line, Thicket, gap_to_box }

// An echo has to be 1% of the page across, give or take rounding.
const smallest_picked_echo = 0.01 - 1e-12

// It also has to keep this much of its ink's strength.
const faintest_picked_echo = 0.1

// Where cameras overlap, the routes multiply with each generation. So a search takes the
// generations in turn, and leaves the rest once it has taken this many steps. Trying a box or a
// line is one step, and so is taking one through a lens.
const most_search_steps = 100_000
const steps_per_probe = 10

// What's painted on the page.
pub data Sight {
  // From the bottom of the stack to the top.
  lenses: List<Lens>,
  originals: Thicket,
  stand_ins: List<Line> = [],
  // A line has an echo for each generation from its birth until `now`, up to `deepest`.
  now: Int,
  deepest: Int,
}

// The scene's mark with this index was found at the end of this route. A stand-in's is empty.
pub data Pick { mark: Size, route: Route = [], is_stand_in: Bool = false }

// Ink at `place` on the original page has an echo under the pointer, by way of `route`.
type Probe {
  place: Point,
  route: Route = [],
  // No edge on the way cuts off any ink that's this near the pointer.
  clearance: F64,
  scale: F64 = 1.0,
  strength: F64 = 1.0,
  is_stand_in: Bool = false,
}

// `gap` is how far the ink is from the pointer.
type Find { gap: F64, probe: Probe, mark: Size }

type Search { lenses: List<Lens>, now: Int, reach: F64, best: Find? = none, steps: Int = 0 }

// With no ink right under the pointer, it's the nearest within reach.
pub fn pick(sight: Sight, pointer: Point, reach: F64) -> Pick? {
  best = try search_all(sight, pointer, reach).best
  Pick { mark: best.mark, route: best.probe.route, is_stand_in: best.probe.is_stand_in }
}

fn search_all(sight: Sight, pointer: Point, reach: F64) -> Search {
  var search = Search { lenses: sight.lenses, now: sight.now, reach }
  direct = Probe { place: pointer, clearance: half_page - pointer.max_abs_component() }
  search.try_lines(sight.stand_ins, Probe { ..direct, is_stand_in: true })
  var probes = Deque<Probe>()
  probes.push_back(direct)
  while probes.pop_front() is some(probe) {
    if search.could_win(gap_to_sheet(probe.place) * probe.scale, probe) {
      search.try_thicket(sight.originals, probe)
      if probe.route.size < sight.deepest { search.branch(probe, edit probes) }
    }

    if search.steps > most_search_steps { break }
  }

  search
}

// Adds the probes that go one generation further back, from the top camera down.
fn Search.branch(edit self, probe: Probe, edit probes: Deque<Probe>) {
  for index in reverse 0..@lenses.size {
    scale = probe.scale * @lenses[index].scale()
    strength = probe.strength * @lenses[index].strength()
    if scale < smallest_picked_echo or strength < faintest_picked_echo { continue }
    place = @lenses[index].source_of(probe.place)
    if gap_to_sheet(place) * scale > @reach { continue }
    @steps += steps_per_probe
    clearance = min(probe.clearance, (half_sheet - place.max_abs_component()) * scale)
    route = starting_with(index, probe.route)
    probes.push_back(Probe { place, route, clearance, scale, strength })
  }
}

// Whether ink that's this far from the pointer, by this probe, could beat the best so far.
fn Search.could_win(self, gap: F64, probe: Probe) -> Bool {
  best = @best else return gap <= @reach
  if gap != best.gap { return gap < best.gap }
  if best.probe.is_stand_in {
    probe.is_stand_in
  } else {
    not is_behind(probe.route, best.probe.route)
  }
}

fn Search.try_thicket(edit self, thicket: Thicket, probe: Probe) {
  @steps += 1
  gap = thicket.gap_to(probe.place) * probe.scale
  if not @could_win(gap, probe) { return }
  if gap > probe.clearance {
    @steps += probe.route.size
    if is_cut_off(@lenses, probe.route, thicket) { return }
  }

  @try_lines(thicket.lines, probe)
  [first, second] = thicket.halves else return

  // Whatever is found in the nearer half may rule out the other.
  if first.gap_to(probe.place) <= second.gap_to(probe.place) {
    @try_thicket(first, probe)
    @try_thicket(second, probe)
  } else {
    @try_thicket(second, probe)
    @try_thicket(first, probe)
  }
}

fn Search.try_lines(edit self, lines: [Line], probe: Probe) {
  @steps += lines.size
  for line in lines {
    if probe.route.size > max(@now - line.born, 0) { continue }
    nearest = line.from.mix(line.to, share_nearest(probe.place, line.from, line.to))
    var gap = max(distance(nearest, probe.place) - line.radius, 0.0) * probe.scale
    if not @would_win(gap, probe, line.mark) { continue }
    if gap > probe.clearance {
      @steps += 3 * probe.route.size
      gap = (gap_to_shown(@lenses, probe.route, line, probe.place) else continue) * probe.scale
      if not @would_win(gap, probe, line.mark) { continue }
    }

    @best = Find { gap, probe, mark: line.mark }
    @reach = gap
  }
}

// In the same echo, the later mark is in front.
fn Search.would_win(self, gap: F64, probe: Probe, mark: Size) -> Bool {
  if not @could_win(gap, probe) { return false }
  best = @best else return true
  gap < best.gap or probe.route != best.probe.route or mark > best.mark
}

fn gap_to_sheet(place: Point) -> F64 {
  gap_to_box(place, point(-half_sheet, -half_sheet), point(half_sheet, half_sheet))
}
