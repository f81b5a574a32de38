// Adds points to the edges of a dragged or zoomed view, where straight lines would stray from the
// true curves.
//
// All the points here are on the disk. Two points of an edge decide where it runs between them, so
// the cells on both sides of it add the same ones.

import math { pi, tau }
import ./lens
import ./rounding
import ./shape { Geometry }
import ./space { Point, angle_of, conjugate, length, product, scaled, sum, sweep, unit }

// A way to tell that a straight line strays too far from its curve.
pub type Check =
  // A hyperbolic edge is an arc, which is furthest from the line at its top.
  | top_of_arc
  // A sphere's edge can stray twice as far as it does halfway around.
  | twice_halfway
  // The same, but lines on the near half of the sphere always pass.
  | twice_halfway_on_far_half
  // A lens can make a curve lopsided or bend it both ways, so no one point is enough to go by.
  | all_along

// A sphere's far half is within this many radians of its far point. It's a little under a quarter
// turn, since places often fall right on the equator, where rounding would decide the half.
const far_half = 1.5

// How many times `all_along` halves each half of a curve. It tries up to 31 points for a line, and
// the curve has too little room between those to stray much further.
const search_depth = 4

// Follows true edges across a picture that has this zoom. A line may stray by `allowed`.
pub data Tracer { geometry: Geometry, zoom: F64, allowed: F64, check: Check }

// Adds points to an edge until each of its lines passes the check. The points that it has are kept.
pub fn Tracer.refined(self, points: [Point]) -> List<Point> {
  var line = List<Point>()
  line.reserve(points.size)
  line.push(points[0])
  for i in 1..points.size {
    // Most lines are short, and it's quicker to pass those here than in a recursive call.
    (from, to) = (points[i - 1], points[i])
    if @is_short(from, to) { line.push(to) } else { @draw_to(edit line, from, to) }
  }

  line
}

// Extends a line that ends at `from`.
// allow(may-not-terminate): each level halves the part of the edge that a line covers
fn Tracer.draw_to(self, edit line: List<Point>, from: Point, to: Point) {
  if @missing_point(from, to) is some(between) {
    @draw_to(edit line, from, between)
    @draw_to(edit line, between, to)
  } else {
    line.push(to)
  }
}

// Returns a point of the curve between two others, if a straight line won't do.
fn Tracer.missing_point(self, a: Point, b: Point) -> Point? {
  if @is_short(a, b) { return none }

  between = @halfway(a, b)
  off_line = height(a, b, between)
  is_missing = match @check {
    :top_of_arc => off_line > @allowed
    :twice_halfway => 2.0 * off_line > @allowed
    :twice_halfway_on_far_half => from_far_point(between) < far_half and 2.0 * off_line > @allowed
    :all_along => {
      off_line > @allowed
        or @strays((a, b), a, between, search_depth)
        or @strays((a, b), between, b, search_depth)
    }
  }

  if is_missing { between } else { none }
}

// Whether the curve from a to b gets too far from a straight line.
// allow(deep-input): `halvings` starts at `search_depth`
fn Tracer.strays(self, straight: (Point, Point), a: Point, b: Point, halvings: Size) -> Bool {
  decreases halvings

  if halvings == 0 or @is_short(a, b) { return false }

  between = @halfway(a, b)
  (start, end) = straight
  height(start, end, between) > @allowed
    or @strays(straight, a, between, halvings - 1)
    or @strays(straight, between, b, halvings - 1)
}

// Whether two points are too close together for the curve between them to stray.
fn Tracer.is_short(self, a: Point, b: Point) -> Bool { length(difference(b, a)) <= @allowed }

// Returns the point of an edge that's halfway between two others.
inline fn Tracer.halfway(self, from: Point, to: Point) -> Point {
  (a, b) = (lens.unzoomed(from, @zoom), lens.unzoomed(to, @zoom))
  place = match @geometry {
    :flat => scaled(sum(a, b), 0.5)
    :hyperbolic => top_of_arc(a, b)
    :spherical => halfway_around(a, b)
  }

  lens.zoomed(place, @zoom)
}

fn difference(a: Point, b: Point) -> Point { sum(a, scaled(b, -1.0)) }

// Returns how far a point is from the straight line through a and b.
fn height(a: Point, b: Point, point: Point) -> F64 {
  along = difference(b, a)
  product(difference(point, a), conjugate(along)).y.abs() / length(along)
}

// A hyperbolic edge is an arc of a circle. At each end, `lean` has the angle between it and its
// chord.
fn top_of_arc(a: Point, b: Point) -> Point {
  lean = difference(unit(0.0), product(conjugate(a), b))
  bulge = lean.y / (length(lean) + lean.x)
  sum(a, product(difference(b, a), Point { x: 0.5, y: -0.5 * bulge }))
}

// Returns how far a place on a sphere is from the far point, in radians. Limits are set on this and
// not on a radius, since places often fall on round radii, where rounding would decide the side.
pub fn from_far_point(point: Point) -> F64 { pi * (1.0 - length(point)).abs() }

// An edge through the far point could take either half of the rim. It takes the one that has this
// direction, which is just an angle that no edge is likely to have.
const favored_angle = 0.7390851

// Returns the point of a sphere's edge whose direction is halfway between those of two others.
fn halfway_around(a: Point, b: Point) -> Point {
  var turn = sweep(a, b)
  if pi - turn.abs() < rounding.half_turn_margin and turn * sweep(a, unit(favored_angle)) < 0.0 {
    turn -= tau.copysign(turn)
  }

  // Seen from the sphere's center, the edge is a straight line, which gives this distance.
  (u, v) = (from_far_point(a), from_far_point(b))
  w = (2.0 * u.sin() * v.sin() * (turn / 2.0).cos()).abs().atan2((u + v).sin())
  scaled(unit(angle_of(a) + turn / 2.0), 1.0 - w / pi)
}
