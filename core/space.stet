// The measurements of a tiling, in floating point. They're only ever used for drawing, and for
// finding what's drawn at a point.
//
// Points are complex numbers in stereographic coordinates, which for the hyperbolic plane is the
// Poincaré disk. There the rigid motions of all three geometries are Möbius maps of one form, and
// differ only in the sign of the curvature. In a cell's own frame, its center is 0 and the middle
// of its edge 0 is on the positive x axis.

import math { pi, tau }
import ./rounding
import ./shape { Geometry, Shape }

// y points up, and angles are counterclockwise from the positive x axis, in radians.
pub data Point { x: F64, y: F64 }

pub const zero = Point { x: 0.0, y: 0.0 }

pub fn unit(angle: F64) -> Point { Point { x: angle.cos(), y: angle.sin() } }

pub fn angle_of(point: Point) -> F64 { point.y.atan2(point.x) }

fn real(x: F64) -> Point { Point { x, y: 0.0 } }

pub fn length(a: Point) -> F64 { (a.x * a.x + a.y * a.y).sqrt() }

pub fn conjugate(a: Point) -> Point { Point { x: a.x, y: -a.y } }

pub fn scaled(a: Point, factor: F64) -> Point { Point { x: a.x * factor, y: a.y * factor } }

pub fn sum(a: Point, b: Point) -> Point { Point { x: a.x + b.x, y: a.y + b.y } }

pub fn product(a: Point, b: Point) -> Point {
  Point { x: a.x * b.x - a.y * b.y, y: a.x * b.y + a.y * b.x }
}

// Returns the shorter turn from one point's direction to another's.
pub fn sweep(from: Point, to: Point) -> F64 { angle_of(product(to, conjugate(from))) }

fn quotient(a: Point, b: Point) -> Point {
  scaled(product(a, conjugate(b)), 1.0 / (b.x * b.x + b.y * b.y))
}

// Takes z to (a z + b) / (conjugate(a) - curvature conjugate(b) z).
pub type Motion { a: Point, b: Point }

pub fn rotation(angle: F64) -> Motion { Motion { a: unit(angle / 2.0), b: zero } }

// Slides along a straight line, so that 0 goes to the point.
fn translation(to: Point) -> Motion { Motion { a: real(1.0), b: to } }

fn Motion.inverse(self) -> Motion { Motion { a: conjugate(@a), b: scaled(@b, -1.0) } }

// Every motion slides one point to 0, and then turns about 0. These two return that point and that
// angle, and `Space.frame` puts them together again.
pub fn Motion.offset(self) -> Point { quotient(scaled(@b, -1.0), @a) }

pub fn Motion.angle(self) -> F64 { (2.0 * angle_of(@a)).floor_mod(tau) }

// Returns the motion that has the same angle, and an offset that's `factor` times as far out.
pub fn Motion.with_offset_scaled(self, factor: F64) -> Motion {
  Motion { ..self, b: scaled(@b, factor) }
}

table curvature(geometry: Geometry) -> F64 {
  :spherical  => 1.0
  :flat       => 0.0
  :hyperbolic => -1.0
}

// Curvature fixes the size of a cell, but flat cells could be any size. At this one, about two
// rings fill the middle half of the disk.
const flat_scale = 0.3

// The last three are the coordinates of points that are as far from 0 as a cell's center is from a
// neighbor's center, as it is from an edge, and as the middle of an edge is from a corner.
pub type Space {
  pub readonly geometry: Geometry,
  sides: Int,
  to_neighbor: F64,
  to_edge: F64,
  half_edge: F64,
}

pub fn Space.new(shape: Shape) -> Space {
  // These are the acute angles of the right triangle between a cell's center, the middle of an edge
  // and a corner. The lengths follow from the laws of cosines for that triangle.
  at_center = pi / F64(shape.sides)
  at_corner = pi / F64(shape.meeting)
  geometry = shape.geometry()
  scale = if geometry == :flat {
    flat_scale
  } else {
    ((at_center + at_corner).cos() * (at_center - at_corner).cos()).abs().sqrt()
  }

  Space {
    geometry,
    sides: shape.sides,
    to_neighbor: scale / at_corner.cos(),
    to_edge: scale / (at_corner.cos() + at_center.sin()),
    half_edge: scale / (at_center.cos() + at_corner.sin()),
  }
}

// Returns the direction of the middle of an edge, in its cell's frame.
pub fn Space.direction(self, edge: Int) -> F64 { tau * F64(edge) / F64(@sides) }

pub fn Space.frame(self, offset: Point, angle: F64) -> Motion {
  @compose(rotation(angle), translation(offset).inverse())
}

// Returns the middle of the neighbor that's across an edge, in the cell's frame.
pub fn Space.neighbor(self, edge: Int) -> Point { scaled(unit(@direction(edge)), @to_neighbor) }

// Sliding straight from one point to another is the same as sliding by way of 0, and turning by
// this angle there. For opposite points of a sphere, rounding picks the angle and so the line, and
// it picks the same line for the way back.
pub fn Space.twist(self, from: Point, to: Point) -> F64 {
  2.0 * angle_of(sum(real(1.0), scaled(product(conjugate(from), to), curvature(@geometry))))
}

// Returns the frame of the cell that's reached by leaving through one edge and entering by another.
pub fn Space.across(self, frame: Motion, exit: Int, entrance: Int) -> Motion {
  facing = @compose(frame, rotation(@direction(exit)))
  moved = @compose(facing, translation(real(@to_neighbor)))
  Motion { a, b } = @compose(moved, rotation(pi - @direction(entrance)))

  // Scaling both parts gives the same map. Without it they'd overflow after some hundreds of steps.
  shrink = 1.0 / (length(a) + length(b))
  Motion { a: scaled(a, shrink), b: scaled(b, shrink) }
}

// In an edge's own frame, it runs up the y axis with its middle at 0, and its cell is on the left.
fn Space.edge_frame(self, edge: Int) -> Motion {
  @compose(rotation(@direction(edge)), translation(real(@to_edge)))
}

// Returns the edge of a cell to cross to get nearer to the middle of the disk, or none if the cell
// is already under it. It's also none if rounding has left nothing of the frame.
pub fn Space.exit_toward_middle(self, frame: Motion) -> Int? {
  (numerator, denominator) = @apply(frame.inverse(), zero)
  turns = angle_of(product(numerator, conjugate(denominator))) / tau
  nearest = try (turns * F64(@sides)).round().to_int()
  edge = nearest.floor_mod(@sides)

  (above, below) = @apply(@compose(frame, @edge_frame(edge)).inverse(), zero)
  if product(above, conjugate(below)).x > 0.0 { edge } else { none }
}

// Returns how near an edge of a cell comes to the middle of the disk, as it's drawn.
pub fn Space.clearance(self, frame: Motion, edge: Int) -> F64 {
  own = @compose(frame, @edge_frame(edge))
  (numerator, denominator) = @apply(own.inverse(), zero)

  // The perpendicular from the middle of the disk meets the edge's line at `rise / run`.
  k = curvature(@geometry)
  rise = 2.0 * product(numerator, conjugate(denominator)).y
  level = length(denominator).powi(2) - k * length(numerator).powi(2)

  // This is the root of level² + k rise². Those two would cancel near the end of a very long edge.
  root = length(sum(product(denominator, denominator), scaled(product(numerator, numerator), -k)))
  run = level + root
  is_on_edge = level > 0.0 and rise.abs() < @half_edge * run
  y = if is_on_edge { rise / run } else { @half_edge.copysign(rise) }
  @project(own, Point { x: 0.0, y }).map(length) else 1.0
}

// Slides a frame along the shortest line, so that the place that was drawn at one point is drawn at
// another.
pub fn Space.slide(self, frame: Motion, from: Point, to: Point) -> Motion {
  (start, end) = (@unproject(from), @unproject(to))
  @compose(@compose(translation(end), @frame(start, @twist(start, end))), frame)
}

// Returns points along an edge in its cell's frame, counterclockwise from one corner to the next.
pub fn Space.edge_points(self, edge: Int, segments: Int) -> List<Point> {
  middle = @edge_frame(edge)
  List.filled_by(segments + 1, i => {
    along = Point { x: 0.0, y: @half_edge * (2.0 * F64(i) / F64(segments) - 1.0) }
    (numerator, denominator) = @apply(middle, along)
    quotient(numerator, denominator)
  })
}

// Moves a point out of a frame, and projects it on the unit disk. It returns none for the point of
// a sphere that's opposite the center, since that one is spread over the whole rim.
pub fn Space.project(self, frame: Motion, point: Point) -> Point? {
  (numerator, denominator) = @apply(frame, point)
  if @geometry == :hyperbolic { return quotient(numerator, denominator) }

  // This only catches the far point itself. A drag can also bring a point very near it, which the
  // pen deals with by `rounding.far_point_margin`.
  (above, below) = (length(numerator), length(denominator))
  if @geometry == :spherical and below < above * rounding.far_point_ratio { return none }
  if above == 0.0 { return zero }

  // On a sphere, this makes the distance from the center proportional to the true one.
  radius = above.atan2(below) * 2.0 / pi
  scaled(product(numerator, conjugate(denominator)), radius / (above * below))
}

// Returns the place that's drawn at a point, which has to be inside the rim.
fn Space.unproject(self, point: Point) -> Point {
  radius = length(point)
  if @geometry == :hyperbolic or radius == 0.0 { return point }
  scaled(point, (radius * pi / 2.0).tan() / radius)
}

// Returns the moved point as a fraction, since on a sphere it may be infinite.
fn Space.apply(self, motion: Motion, point: Point) -> (Point, Point) {
  bend = scaled(product(conjugate(motion.b), point), -curvature(@geometry))
  (sum(product(motion.a, point), motion.b), sum(conjugate(motion.a), bend))
}

// Returns the motion that does `inner` and then `outer`.
fn Space.compose(self, outer: Motion, inner: Motion) -> Motion {
  bend = scaled(product(outer.b, conjugate(inner.b)), -curvature(@geometry))
  Motion {
    a: sum(product(outer.a, inner.a), bend),
    b: sum(product(outer.a, inner.b), product(outer.b, conjugate(inner.a))),
  }
}
