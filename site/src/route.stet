// A route is the way that ink takes from the original page to one of its echoes.
import ./lens { Lens }
import ./plane { Point }

// The index of each lens that the ink passes through, one for each generation, starting from the
// original. An original's own route is empty. Lenses are listed from the bottom of the stack up.
pub type Route = List<Size>

// This is `[first] + rest`, which is slower in a browser. A search makes thousands of these.
pub fn starting_with(first: Size, rest: Route) -> Route {
  var route = rest + [first]
  for at, index in rest { route[at + 1] = index }
  route[0] = first
  route
}

// A place on the original page, and then each of its echoes along the route.
pub fn hops(lenses: [Lens], route: [Size], place: Point) -> List<Point> {
  var places: List<Point> = [place]
  for hop, index in route { places.push(lenses[index].show(places[hop])) }
  places
}

pub fn last_hop(lenses: [Lens], route: [Size], place: Point) -> Point {
  hops(lenses, route, place)[route.size]
}

// Whether one route's echo is painted behind another's. Going back from the screen, the first
// camera that they don't share decides that. In any picture, the echoes are behind the originals.
pub fn is_behind(route: [Size], other: [Size]) -> Bool {
  for back in 1..=min(route.size, other.size) {
    (mine, theirs) = (route[route.size - back], other[other.size - back])
    if mine != theirs { return mine < theirs }
  }

  route.size > other.size
}
