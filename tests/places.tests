// The geometry of the disk, from the textbook formulas. It shares no code with the package.

import math { pi, tau }
import tilings { Geometry, Point }

pub fn at(x: F64, y: F64) -> Point { Point { x, y } }

pub fn polar(radius: F64, angle: F64) -> Point { at(radius * angle.cos(), radius * angle.sin()) }

pub fn gap(a: Point, b: Point) -> F64 { (a.x - b.x).hypot(a.y - b.y) }

pub fn radius(point: Point) -> F64 { point.x.hypot(point.y) }

pub const off_board: List<Point> = [
  at(0.996, 0.0),
  at(0.0, -(0.995.nextafter(1.0))),
  at(0.8, 0.8),
  at(F64.nan(), 0.0),
  at(0.0, F64.infinity()),
  at(F64.max_value(), F64.min_value()),
]

// A generated point of the disk.
pub data Spot { out: u8, around: u8 }

pub fn Spot.within(self, limit: F64) -> Point {
  polar(limit * F64(@out) / 256.0, tau * F64(@around) / 240.0)
}

// A generated zoom. Both limits come up often.
pub type Zoom = least | most | between(u8)

pub fn Zoom.factor(self) -> F64 {
  match self {
    :least => 0.25
    :most => 10.0
    :between(step) => 0.25 * 40.0.pow(F64(step) / 256.0)
  }
}

// Returns where a zoom moves a point, by the ticket's formula.
pub fn magnified(point: Point, zoom: F64) -> Point {
  if radius(point) >= 1.0 { return point }
  polar(2.0 / pi * (zoom * (pi * radius(point) / 2.0).tan()).atan(), point.y.atan2(point.x))
}

// Shapes of each geometry, with odd and even numbers, and with short and long edges.
pub const shapes: List<(Int, Int)> = [
  (3, 3),
  (4, 3),
  (3, 4),
  (5, 3),
  (3, 5),
  (4, 4),
  (6, 3),
  (3, 6),
  (7, 3),
  (3, 7),
  (5, 4),
  (4, 5),
  (8, 8),
  (3, 20),
  (20, 3),
]

// Returns the true distance between the places that are drawn at two points.
pub fn distance(geometry: Geometry, a: Point, b: Point) -> F64 {
  (r, s) = (radius(a), radius(b))
  (u, v) = (a.y.atan2(a.x), b.y.atan2(b.x))
  match geometry {
    :hyperbolic => 2.0 * (gap(a, b) / ((1.0 - r * r) * (1.0 - s * s)).sqrt()).asinh()
    :flat => gap(polar((r * pi / 2.0).tan(), u), polar((s * pi / 2.0).tan(), v))
    :spherical => {
      (p, q) = (polar((r * pi).sin(), u), polar((s * pi).sin(), v))
      (y, z) = ((r * pi).cos(), (s * pi).cos())
      2.0 * gap(p, q).hypot(y - z).atan2(gap(p, at(-q.x, -q.y)).hypot(y + z))
    }
  }
}
