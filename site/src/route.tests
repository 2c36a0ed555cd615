import ./plane { point }

expect starting_with(3, [0, 1, 2]) == [3, 0, 1, 2] and starting_with(3, []) == [3]

test "a place goes through a route's first lens first" {
  lenses = [Lens(point(-200.0, 0.0), 0.5), Lens(point(0.0, 100.0), 0.25)]
  expect hops(lenses, [0, 1], point(80.0, 0.0))
    == [point(80.0, 0.0), point(-160.0, 0.0), point(-40.0, 100.0)]
  expect last_hop(lenses, [1, 0], point(80.0, 0.0)) == point(-190.0, 50.0)
  expect last_hop(lenses, [], point(80.0, 0.0)) == point(80.0, 0.0)
}

test "an echo is behind just those that are painted after it" {
  // Each generation, three cameras show the last picture in turn, and the original goes on top.
  var painted: List<Route> = [[]]
  for _ in 0..3 {
    painted = [0, 1, 2].flat_map(index => painted.map(route => route + [index])) + [[]]
  }

  for i, route in painted {
    for j, other in painted { expect is_behind(route, other) == (i < j) }
  }
}
