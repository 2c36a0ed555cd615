import ./plane { point }

// It shows the page's middle at the page's right edge.
const at_edge = [Lens(point(500.0, 0.0), 0.5)]

test "a line is cut at the sheet's edge on its way into a camera, and then at the page's" {
  expect shown_part(at_edge, [0], point(-620.0, 0.0), point(180.0, 0.0)) == (0.125, 0.775)
  expect shown_part(at_edge, [], point(-620.0, 0.0), point(180.0, 0.0)) == (0.15, 1.0)
}

test "a dot is cut off only once all of it is past an edge" {
  (x, is_gone) = each((-540.0, false), (-560.0, true), (20.0, false), (40.0, true))
  dot = Line { from: point(x, 0.0), to: point(x, 0.0), radius: 25.0, mark: 0 }
  expect is_cut_off(at_edge, [0], Thicket.of([dot])) == is_gone
}
