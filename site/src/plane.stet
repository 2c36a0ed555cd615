// The page is a square of 1,000 units. Its middle is (0, 0), and y points down.
import vectors { Vec2 }

pub const page_size = 1000.0
pub const half_page = 500.0

// Cameras see a little past the page's edge. Otherwise a line that crosses into an echo would be
// nicked there, where half of its original's width is off the page.
const overscan = 20.0
pub const half_sheet = half_page + overscan

pub type Point = Vec2<F64>

pub fn point(x: F64, y: F64) -> Point { Vec2 { x, y } }

pub const page_corners = [
  point(-half_page, -half_page),
  point(half_page, -half_page),
  point(half_page, half_page),
  point(-half_page, half_page),
]

// Whether a place is in the square that reaches this far from the middle each way.
pub fn is_within(place: Point, reach: F64) -> Bool {
  place.x.abs() <= reach and place.y.abs() <= reach
}

pub fn is_on_page(place: Point) -> Bool { is_within(place, half_page) }

pub fn distance_squared(a: Point, b: Point) -> F64 {
  (a.x - b.x) * (a.x - b.x) + (a.y - b.y) * (a.y - b.y)
}

pub fn distance(a: Point, b: Point) -> F64 { distance_squared(a, b).sqrt() }

// How far along a straight line it comes nearest to a place, from 0 to 1.
pub fn share_nearest(place: Point, from: Point, to: Point) -> F64 {
  step = to - from
  along = (place - from).dot(step)
  if along <= 0.0 { 0.0 } else { min(along / step.length_squared(), 1.0) }
}
