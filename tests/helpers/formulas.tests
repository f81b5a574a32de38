// The geometry of the disk, from the textbook formulas. It shares no code with the package.

import math { pi }
import tilings { Geometry, Point }

pub fn at(x: F64, y: F64) -> Point { Point { x, y } }

pub const middle = at(0.0, 0.0)

pub fn polar(radius: F64, angle: F64) -> Point { at(radius * angle.cos(), radius * angle.sin()) }

pub fn gap(a: Point, b: Point) -> F64 { (a.x - b.x).hypot(a.y - b.y) }

pub fn radius(point: Point) -> F64 { point.x.hypot(point.y) }

// Returns where a zoom moves a point, by the formula in README.md.
pub fn magnified(point: Point, zoom: F64) -> Point {
  if radius(point) >= 1.0 { return point }
  polar(2.0 / pi * (zoom * (pi * radius(point) / 2.0).tan()).atan(), point.y.atan2(point.x))
}

// Returns the true distance between the places that are drawn at two points.
pub fn distance(geometry: Geometry, a: Point, b: Point) -> F64 {
  (r, s) = (radius(a), radius(b))
  (u, v) = (a.y.atan2(a.x), b.y.atan2(b.x))
  match geometry {
    :hyperbolic => 2.0 * (gap(a, b) / ((1.0 - r * r) * (1.0 - s * s)).sqrt()).asinh()
    :flat => gap(polar((r * pi / 2.0).tan(), u), polar((s * pi / 2.0).tan(), v))
    :spherical => {
      (p, q) = (polar((r * pi).sin(), u), polar((s * pi).sin(), v))
      (y, z) = ((r * pi).cos(), (s * pi).cos())
      2.0 * gap(p, q).hypot(y - z).atan2(gap(p, at(-q.x, -q.y)).hypot(y + z))
    }
  }
}
