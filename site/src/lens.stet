// A lens is where a camera shows each place on the page, how faintly, and the way back.
import ./plane { Point, distance_squared, is_on_page, is_within, point }

pub const least_scale = 0.1
pub const most_scale = 0.95

pub type Scale = F64 where least_scale <= it <= most_scale

// In degrees, clockwise.
pub type Tilt = F64 where -180.0 <= it <= 180.0

// How much more transparent an echo is than its source, in percent.
pub type Fade = Int where 0 <= it <= 50

// The page's middle is shown at `center`, and a step of one unit to the right is shown as `axis`.
// So the length of the axis is how much the lens scales by, and no lens can have one as long as 1.
pub type Lens {
  pub readonly center: Point,
  pub readonly axis: Point,
  pub readonly is_mirrored: Bool,
  pub readonly fade: Fade,
}
  claim is_on_page(@center) and is_within(@axis, 1.0)
  claim 0.009 <= @axis.x * @axis.x + @axis.y * @axis.y <= 0.903

pub fn Lens.new(
  center: Point,
  scale: Scale,
  tilt: Tilt = 0.0,
  is_mirrored: Bool = false,
  fade: Fade = 0,
) -> Lens {
  require is_on_page(center)

  angle = tilt.to_radians()
  Lens { center, axis: axis_along(angle.cos(), angle.sin(), scale), is_mirrored, fade }
}

// The prover can't tell that a cosine and a sine make a step of length 1. Dividing by their length
// changes nothing but the last digit, and lets it prove that every lens shrinks.
fn axis_along(x: F64, y: F64, scale: Scale) -> Point {
  claim is_within(result, 1.0)
  claim 0.009 <= result.x * result.x + result.y * result.y <= 0.903

  if not (x.abs() <= 2.0 and y.abs() <= 2.0) { return point(scale, 0.0) }
  length = (x * x + y * y).sqrt()
  if length < 0.5 { return point(scale, 0.0) }
  point(x / length * scale, y / length * scale)
}

pub fn Lens.scale(self) -> F64 { @axis.length() }

// The share of its source's strength that an echo keeps.
pub fn Lens.strength(self) -> F64 {
  claim (result - (1.0 - 0.01 * F64(@fade))).abs() <= 1e-12
  claim if @fade == 0 { result == 1.0 }

  F64(100 - @fade) / 100.0
}

// Where a lens shows the page. A camera has moved just when this has changed, whatever its fade.
pub type Pose { center: Point, axis: Point, is_mirrored: Bool }

pub fn Lens.pose(self) -> Pose {
  Pose { center: @center, axis: @axis, is_mirrored: @is_mirrored }
}

// Where the echo of a place appears.
pub fn Lens.show(self, place: Point) -> Point {
  x = if @is_mirrored { -place.x } else { place.x }
  point(@center.x + @axis.x * x - @axis.y * place.y, @center.y + @axis.y * x + @axis.x * place.y)
}

// The place whose echo appears at `echo`.
pub fn Lens.source_of(self, echo: Point) -> Point {
  claim if is_on_page(echo) { is_within(@show(result) - echo, 1e-10) }

  (dx, dy) = (echo.x - @center.x, echo.y - @center.y)
  area = @axis.x * @axis.x + @axis.y * @axis.y
  x = (@axis.x * dx + @axis.y * dy) / area
  point(if @is_mirrored { -x } else { x }, (@axis.x * dy - @axis.y * dx) / area)
}

// Whether a place is in the rectangle where this lens shows the page.
pub fn Lens.covers(self, place: Point) -> Bool { is_on_page(@source_of(place)) }

// The end of the tunnel, which is the one place that is its own echo. It may be off the page.
pub fn Lens.pin(self) -> Point {
  claim is_within(@show(result) - result, 1e-6)

  (a, b) = (@axis.x, @axis.y)
  (x, y) = (@center.x, @center.y)
  if @is_mirrored {
    divisor = 1.0 - (a * a + b * b)
    point(((1.0 - a) * x - b * y) / divisor, ((1.0 + a) * y - b * x) / divisor)
  } else {
    divisor = (1.0 - a) * (1.0 - a) + b * b
    point(((1.0 - a) * x - b * y) / divisor, ((1.0 - a) * y + b * x) / divisor)
  }
}

// Any two places are closer together in an echo than they are in its source.
pub proof fn always_shrinks(lens: Lens, a: Point, b: Point) {
  require is_within(a, 600.0), is_within(b, 600.0)
  claim distance_squared(lens.show(a), lens.show(b)) <= 0.91 * distance_squared(a, b) + 1e-6

  spec area = lens.axis.x * lens.axis.x + lens.axis.y * lens.axis.y
  prove (distance_squared(lens.show(a), lens.show(b)) - area * distance_squared(a, b)).abs() <= 1e-7
  prove 0.0 <= distance_squared(a, b) <= 3e6
  prove area * distance_squared(a, b) <= 0.91 * distance_squared(a, b) + 1e-7
}

// A lens covers the echo of what's on the page, and not of what's off it, so tracing can't miss a
// camera or enter one that isn't there.
pub proof fn covers_just_its_rectangle(lens: Lens, place: Point) {
  require is_within(place, 20_000.0)
  claim if is_within(place, 499.999) { lens.covers(lens.show(place)) }
  claim if not is_within(place, 500.001) { not lens.covers(lens.show(place)) }

  prove is_within(lens.source_of(lens.show(place)) - place, 1e-4)
}
