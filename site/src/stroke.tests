import ./camera { Camera, Coordinate }
import ./plane { point }

const half_size = [Camera { scale: 0.5 }]

// Each mark of a stroke along this path, as its width and then its points.
fn marks_along(path: [(F64, F64)], brush: Brush = Brush {}) -> List<Text> {
  var stroke = Stroke(brush, Rig.of(half_size))
  for (x, y) in path { _ = stroke.draw_to(point(x, y)) }
  stroke.marks.map(describe)
}

fn describe(mark: Mark) -> Text {
  points = mark.points.map(place => "{place.x.round_to(3)},{place.y.round_to(3)}")
  "{mark.width} wide: {points.join(" ")}"
}

test "a stroke that stays outside the cameras is one mark" {
  expect marks_along([(300.0, 10.0), (400.0, 10.0), (400.0, 10.0), (400.0, 90.0)])
    == ["8 wide: 300,10 400,10 400,90"]
}

test "a stroke that enters an echo goes on from the edge of the original, at twice the width" {
  expect marks_along([(300.0, 10.0), (200.0, 10.0)])
    == ["8 wide: 300,10 250.5,10", "16 wide: 500,20 400,20"]
}

test "a dot in a small echo doesn't blot out the original" {
  expect marks_along([(40.0, 2.0)]) == ["16 wide: 320,16"]
}

test "a dot in the smallest echo is still two units wide there" {
  expect marks_along([(20.0, 1.0)]) == ["32 wide: 320,16"]
}

test "a move that's too short to measure doesn't split a mark" {
  expect marks_along([(300.0, 7e-261), (300.0, 6e-261)]).size == 1
}

test "a stroke that leaves the page begins again where it comes back" {
  expect marks_along([(450.0, 10.0), (550.0, 10.0), (550.0, 90.0), (450.0, 90.0)])
    == ["8 wide: 450,10 500,10", "8 wide: 500,90 450,90"]
}

test "a brush that doesn't draw inside echoes draws over them" {
  brush = Brush { draws_inside_echoes: false }
  expect marks_along([(300.0, 10.0), (20.0, 10.0)], brush: brush) == ["8 wide: 300,10 20,10"]
}

test "each dash says how long its echo will take to reach the pointer" {
  var stroke = Stroke(Brush {}, Rig.of(half_size))
  _ = stroke.draw_to(point(300.0, 10.0))
  dashes = stroke.draw_to(point(100.0, 10.0))
  expect dashes.map(dash => "{dash.generations}, {describe(dash.echo)}")
    == ["0, 8 wide: 300,10 250.5,10", "1, 8 wide: 250,10 125.5,10", "2, 4 wide: 125,10 100,10"]
}

fn distance_to_line(place: Point, from: Point, to: Point) -> F64 {
  if from == to { return distance(place, from) }
  along = (place - from).dot(to - from) / max((to - from).length_squared(), 1e-12)
  distance(place, from.mix(to, along.clamp(0.0, 1.0)))
}

test "whatever the cameras, all of a line has ink under it" (
  cameras: List<Camera>,
  x: Coordinate,
  y: Coordinate,
) {
  (from, to, rig) = (point(x, y), point(x * 0.8, y * 0.9), Rig.of(cameras))
  var stroke = Stroke(Brush {}, rig)
  _ = stroke.draw_to(from)
  dashes = stroke.draw_to(to)
  expect dashes.size == stroke.marks.size

  // Echo each mark forward, and see that it takes up the line where the one before left off.
  var reached = from
  for i, mark in stroke.marks {
    var echo = mark.points
    for index in trace(rig.lenses(), dashes[i].echo.points[0]).route {
      echo = echo.map(place => rig.mounts[index].camera.lens().show(place))
    }

    expect distance(echo[0], reached) < 0.51
    expect echo.all(place => distance_to_line(place, from, to) < 0.01)
    reached = echo[echo.size - 1]
  }

  expect distance(reached, to) < 0.01
}
