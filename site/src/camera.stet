// A camera is a rectangle on the page, in which the whole page is shown again.
import json { Json }

import ./colors { Amount, Shift }
import ./lens { Fade, Lens, Scale, Tilt, least_scale, most_scale }
import ./plane { Point, half_page, point }

pub type Coordinate = F64 where -half_page <= it <= half_page

// A camera's middle stays on the page, so that it can't be lost.
pub data Camera {
  x: Coordinate = 0.0,
  y: Coordinate = 0.0,
  scale: Scale = 0.5,
  tilt: Tilt = 0.0,
  is_mirrored: Bool = false,
  shift: Shift = :unchanged,
  amount: Amount = 25,
  fade: Fade = 0,
}

// Drawings have always been saved with this key.
pub Camera is Json { amount as "strength" }

pub fn Camera.center(self) -> Point { point(@x, @y) }

pub fn Camera.lens(self) -> Lens {
  claim result.fade == @fade

  Lens(@center(), @scale, tilt: @tilt, is_mirrored: @is_mirrored, fade: @fade)
}

pub fn Camera.moved_to(self, center: Point) -> Camera {
  Camera {
    ..self,
    x: limited(center.x, -half_page, half_page),
    y: limited(center.y, -half_page, half_page),
  }
}

pub fn Camera.scaled_to(self, scale: F64) -> Camera {
  claim if 0.1 <= scale <= 0.95 { result.scale == scale }

  Camera { ..self, scale: limited(scale, least_scale, most_scale) }
}

// A tilt of more than half a turn comes round from the other side.
pub fn Camera.tilted_to(self, degrees: F64) -> Camera {
  tilt = if degrees.abs() <= 180.0 { degrees } else { (degrees + 180.0).floor_mod(360.0) - 180.0 }
  Camera { ..self, tilt: limited(tilt, -180.0, 180.0) }
}

// Slides the camera so that its tunnel ends at `pin`, as far as its middle can stay on the page.
pub fn Camera.pinned_at(self, pin: Point) -> Camera {
  @moved_to(@center() + pin - @lens().show(pin))
}

// Unlike `clamp`, this never gives NaN.
fn limited(value: F64, low: F64, high: F64) -> F64 {
  if value >= high { high } else if value >= low { value } else { low }
}
