// Finds the ink that's in front under the pointer. Unlike tracing, it looks through every camera,
// since they're transparent, and so follows the pointer back along many routes at once.
import ./lens { Lens }
import ./plane { Point, distance, half_page, is_within, point, share_nearest }
import ./sheet { overscan }
import ./thicket { Line, Thicket, gap_to_box }

// An echo has to be 1% of the page across, give or take rounding.
const smallest_picked_echo = 0.01 - 1e-12

// It also has to keep this much of its ink's strength.
const faintest_picked_echo = 0.1

// Where cameras overlap, the routes multiply with each generation. So a search takes the
// generations in turn, and leaves the rest once it has taken this many steps. Trying a box or a
// line is one step, and so is taking one through a lens.
const most_search_steps = 100_000
const steps_per_route = 10

const sheet_reach = half_page + overscan

// What's painted on the page.
pub data Sight {
  // From the bottom of the stack to the top.
  lenses: List<Lens>,
  originals: Thicket,
  stand_ins: List<Line> = [],
  // A line has an echo for each generation from its birth until `now`, up to `deepest`.
  now: Int,
  deepest: Int,
}

// The scene's mark with this index was found in the echo that these lenses make of it, one after
// another. An original or a stand-in has none.
pub data Pick { mark: Size, lenses: List<Lens> = [], is_stand_in: Bool = false }

// A way back from the pointer to `place`. For each camera that it enters, `levels` has how far that
// is from the top of the stack, so of two routes, the one with the lesser list is painted in front.
type Route {
  place: Point,
  // No edge on the way cuts off any ink that's this near the pointer.
  clearance: F64,
  scale: F64 = 1.0,
  strength: F64 = 1.0,
  levels: List<Size> = [],
  is_stand_in: Bool = false,
}

// `gap` is how far the ink is from the pointer.
type Find { gap: F64, route: Route, mark: Size }

type Search { lenses: List<Lens>, now: Int, reach: F64, best: Find? = none, steps: Int = 0 }

// With no ink right under the pointer, it's the nearest within reach.
pub fn pick(sight: Sight, pointer: Point, reach: F64) -> Pick? {
  search = search_all(sight, pointer, reach)
  best = try search.best
  Pick {
    mark: best.mark,
    lenses: best.route.levels.reversed().map(level => search.lenses[level]),
    is_stand_in: best.route.is_stand_in,
  }
}

fn search_all(sight: Sight, pointer: Point, reach: F64) -> Search {
  var search = Search { lenses: sight.lenses.reversed(), now: sight.now, reach }
  direct = Route { place: pointer, clearance: half_page - pointer.max_abs_component() }
  search.try_lines(sight.stand_ins, Route { ..direct, is_stand_in: true })
  var routes = Deque<Route>()
  routes.push_back(direct)
  while routes.pop_front() is some(route) {
    if search.could_win(gap_to_sheet(route.place) * route.scale, route) {
      search.try_thicket(sight.originals, route)
      if route.levels.size < sight.deepest { search.branch(route, edit routes) }
    }

    if search.steps > most_search_steps { break }
  }

  search
}

// Adds the routes that go one generation further back.
fn Search.branch(edit self, route: Route, edit routes: Deque<Route>) {
  for level in 0..@lenses.size {
    scale = route.scale * @lenses[level].scale()
    strength = route.strength * @lenses[level].strength()
    if scale < smallest_picked_echo or strength < faintest_picked_echo { continue }
    place = @lenses[level].source_of(route.place)
    if gap_to_sheet(place) * scale > @reach { continue }
    @steps += steps_per_route
    clearance = min(route.clearance, (sheet_reach - place.max_abs_component()) * scale)
    routes.push_back(Route { place, clearance, scale, strength, levels: route.levels + [level] })
  }
}

// Whether ink that's this far from the pointer, by this route, could beat the best so far.
fn Search.could_win(self, gap: F64, route: Route) -> Bool {
  best = @best else return gap <= @reach
  if gap != best.gap { return gap < best.gap }
  if best.route.is_stand_in { route.is_stand_in } else { route.levels <= best.route.levels }
}

fn Search.try_thicket(edit self, thicket: Thicket, route: Route) {
  @steps += 1
  gap = thicket.gap_to(route.place) * route.scale
  if not @could_win(gap, route) or (gap > route.clearance and @is_cut_off(thicket, route)) {
    return
  }

  @try_lines(thicket.lines, route)
  [first, second] = thicket.halves else return

  // Whatever is found in the nearer half may rule out the other.
  if first.gap_to(route.place) <= second.gap_to(route.place) {
    @try_thicket(first, route)
    @try_thicket(second, route)
  } else {
    @try_thicket(second, route)
    @try_thicket(first, route)
  }
}

// Whether a circle round the thicket falls wholly past the edge of some sheet on its way here.
fn Search.is_cut_off(edit self, thicket: Thicket, route: Route) -> Bool {
  @steps += route.levels.size
  var center = thicket.low.mix(thicket.high, 0.5)
  var radius = distance(center, thicket.high)
  for level in reverse route.levels {
    if not is_within(center, sheet_reach + radius) { return true }
    center = @lenses[level].show(center)
    radius *= @lenses[level].scale()
  }

  not is_within(center, half_page + radius)
}

fn Search.try_lines(edit self, lines: [Line], route: Route) {
  @steps += lines.size
  for line in lines {
    if route.levels.size > max(@now - line.born, 0) { continue }
    nearest = line.from.mix(line.to, share_nearest(route.place, line.from, line.to))
    var gap = max(distance(nearest, route.place) - line.radius, 0.0) * route.scale
    if not @would_win(gap, route, line.mark) { continue }
    if gap > route.clearance {
      gap = @gap_to_shown(line, route) else continue
      if not @would_win(gap, route, line.mark) { continue }
    }

    @best = Find { gap, route, mark: line.mark }
    @reach = gap
  }
}

// In the same echo, the later mark is in front.
fn Search.would_win(self, gap: F64, route: Route, mark: Size) -> Bool {
  if not @could_win(gap, route) { return false }
  best = @best else return true
  gap < best.gap or route.levels != best.route.levels or mark > best.mark
}

// How far the pointer is from what shows of a line's ink. Where an edge cuts off the nearest ink,
// this can be too much, by up to about half the line's width.
fn Search.gap_to_shown(edit self, line: Line, route: Route) -> F64? {
  @steps += 3 * route.levels.size
  nearest = share_nearest(route.place, line.from, line.to)
  var shares: List<F64> = [nearest]
  if @shown_part(line.from, line.to, route) is some((first, last))
      and not (first <= nearest <= last) {
    // This is just short of the cut, so that rounding can't put it outside.
    shares.push(
      if nearest < first { first + (last - first) * 1e-9 } else { last - (last - first) * 1e-9 }
    )
  }

  gaps = shares.filter_map(share => {
    // The ink goes from the middle of the line toward the pointer, unless it's cut off on the way.
    middle = line.from.mix(line.to, share)
    apart = distance(middle, route.place)
    edge = if apart <= line.radius {
      route.place
    } else {
      middle.mix(route.place, line.radius / apart)
    }

    (_, shown) = try @shown_part(middle, edge, route)
    some((apart - min(apart, line.radius) * shown) * route.scale)
  })

  gaps.min_by(gap => gap.ordered_bits())
}

// Each camera cuts off what's past the edge of its sheet, and so does the page. This is where the
// part of a line that's left begins and ends, from 0 to 1.
fn Search.shown_part(self, from: Point, to: Point, route: Route) -> (F64, F64)? {
  var start = from, end = to, part = (0.0, 1.0)
  for level in reverse route.levels {
    part = try part_within(start, end, part, sheet_reach)
    start = @lenses[level].show(start)
    end = @lenses[level].show(end)
  }

  part_within(start, end, part, half_page)
}

fn part_within(from: Point, to: Point, part: (F64, F64), reach: F64) -> (F64, F64)? {
  part_between(from.y, to.y, try part_between(from.x, to.x, part, reach), reach)
}

fn part_between(from: F64, to: F64, part: (F64, F64), reach: F64) -> (F64, F64)? {
  if from.abs() <= reach and to.abs() <= reach { return part }
  if from == to { return none }
  (low, high) = ((-reach - from) / (to - from), (reach - from) / (to - from))
  (first, last) = (max(part.0, min(low, high)), min(part.1, max(low, high)))
  if first <= last { (first, last) } else { none }
}

fn gap_to_sheet(place: Point) -> F64 {
  gap_to_box(place, point(-sheet_reach, -sheet_reach), point(sheet_reach, sheet_reach))
}
