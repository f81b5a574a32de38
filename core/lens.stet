// A zoom is a lens over the whole picture, and is the same in all three geometries. It moves each
// point straight out or in, and leaves the middle and the rim where they are.

import math { pi }
import ./space { Point, length, scaled }

// Returns where a zoom draws the place that's at a point with a zoom of 1.
pub fn zoomed(point: Point, zoom: F64) -> Point {
  claim if zoom == 1.0 { identical(result, point) }

  if zoom == 1.0 { return point }

  radius = length(point)
  if radius == 0.0 { point } else { scaled(point, zoomed_radius(radius, zoom) / radius) }
}

pub fn zoomed_line(take line: List<Point>, zoom: F64) -> List<Point> {
  if zoom == 1.0 { line } else { line.map(point => zoomed(point, zoom)) }
}

// Undoes `zoomed`.
pub fn unzoomed(point: Point, zoom: F64) -> Point {
  claim if zoom == 1.0 { identical(result, point) }

  zoomed(point, 1.0 / zoom)
}

pub fn unzoomed_radius(radius: F64, zoom: F64) -> F64 {
  claim if zoom == 1.0 { identical(result, radius) }

  if zoom == 1.0 { radius } else { zoomed_radius(radius, 1.0 / zoom) }
}

fn zoomed_radius(radius: F64, zoom: F64) -> F64 {
  // A tangent would change sign for a point that's rounded to just beyond the rim.
  angle = radius * pi / 2.0
  (zoom * angle.sin()).atan2(angle.cos()) * 2.0 / pi
}
