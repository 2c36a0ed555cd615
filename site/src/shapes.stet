// The outlines that the ready-made scenes are drawn with.
import math { tau }

import ./plane { Point, point }

pub fn circle(center: Point, radius: F64) -> List<Point> {
  List.filled_by(49, i => center + toward(F64(i) / 48.0) * radius)
}

pub fn star(center: Point, radius: F64) -> List<Point> {
  List.filled_by(
    11,
    i => center + toward(F64(i) / 10.0) * radius * (if i % 2 == 0 { 1.0 } else { 0.45 }),
  )
}

// A curve that bulges to one side, by a share of its length.
pub fn arc(from: Point, to: Point, bulge: F64) -> List<Point> {
  sideways = (to - from).perpendicular() * bulge
  List.filled_by(25, i => {
    along = F64(i) / 24.0
    from.mix(to, along) + sideways * (4.0 * along * (1.0 - along))
  })
}

pub fn leaf(base: Point, tip: Point, bulge: F64) -> List<Point> {
  arc(base, tip, bulge) + arc(tip, base, bulge)
}

// A step of one unit, in the direction that's this share of a turn clockwise from straight up.
pub fn toward(turn: F64) -> Point { point((turn * tau).sin(), -(turn * tau).cos()) }
