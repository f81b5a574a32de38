// Adds points to the edges of a dragged or zoomed view, where straight lines would stray from the
// true curves.
//
// All the points here are on the disk. Two points of an edge decide where it runs between them, so
// the cells on both sides of it add the same ones.

import math { pi, tau }
import ./lens
import ./shape { Geometry }
import ./space { Point, angle_of, conjugate, length, product, scaled, sum, sweep, unit }

pub const default_segments = 8

// How far a line may stray from its curve. That has to be under 0.02 with the default segments, so
// that a click agrees with what's drawn.
fn slack(segments: Int) -> F64 {
  0.019 * F64(default_segments) / F64(max(segments, default_segments))
}

pub fn refined(geometry: Geometry, points: [Point], segments: Int) -> List<Point> {
  var line: List<Point> = [points[0]]
  for i in 1..points.size {
    draw_to(edit line, geometry, points[i - 1], points[i], segments)
  }

  line
}

// Extends a line that ends at `from`.
// allow(may-not-terminate): each level halves the angle that a line covers
fn draw_to(edit line: List<Point>, geometry: Geometry, from: Point, to: Point, segments: Int) {
  if missing_point(geometry, from, to, segments) is some(between) {
    draw_to(edit line, geometry, from, between, segments)
    draw_to(edit line, geometry, between, to, segments)
  } else {
    line.push(to)
  }
}

// Returns a point of the curve between two others, if a straight line won't do. A view with few
// segments keeps its plain polygons, except on the far half of a sphere, where one of their lines
// could cut across the whole picture.
fn missing_point(geometry: Geometry, a: Point, b: Point, segments: Int) -> Point? {
  allowed = slack(segments)
  if length(difference(b, a)) <= allowed { return none }

  is_coarse = segments < default_segments
  match geometry {
    // The plane's cells are small, and are hardly bent.
    :flat => none
    :hyperbolic => {
      top = top_of_arc(a, b)
      if not is_coarse and height(a, b, top) > allowed { top } else { none }
    }
    :spherical => {
      // The curve can stray twice as far as it does at this point.
      between = halfway_around(a, b)
      may_bend = not is_coarse or from_far_point(between) < 1.5
      if may_bend and 2.0 * height(a, b, between) > allowed { between } else { none }
    }
  }
}

// Adds points to an edge that's been through a zoom's lens, which stretches and bends it. The
// points that it has are kept.
pub fn refined_for_zoom(
  geometry: Geometry,
  points: [Point],
  segments: Int,
  zoom: F64,
) -> List<Point> {
  tracer = Tracer { geometry, zoom, allowed: slack(segments) }
  var line: List<Point> = [points[0]]
  line.reserve(points.size - 1)
  for i in 1..points.size { tracer.draw_to(edit line, points[i - 1], points[i]) }
  line
}

// Follows true edges across a zoomed picture.
type Tracer { geometry: Geometry, zoom: F64, allowed: F64 }

// allow(may-not-terminate): each level halves the part of the edge that a line covers
fn Tracer.draw_to(self, edit line: List<Point>, from: Point, to: Point) {
  if @strays((from, to), from, to, 5) {
    between = @between(from, to)
    @draw_to(edit line, from, between)
    @draw_to(edit line, between, to)
  } else {
    line.push(to)
  }
}

// Whether the curve from a to b gets too far from a straight line. A lens can make it lopsided or
// bend it both ways, so its halfway point isn't enough to go by.
// allow(deep-input): `halvings` starts at 5
fn Tracer.strays(self, straight: (Point, Point), a: Point, b: Point, halvings: Size) -> Bool {
  decreases halvings

  if halvings == 0 or length(difference(b, a)) <= @allowed { return false }

  between = @between(a, b)
  height(straight.0, straight.1, between) > @allowed
    or @strays(straight, a, between, halvings - 1)
    or @strays(straight, between, b, halvings - 1)
}

fn Tracer.between(self, from: Point, to: Point) -> Point {
  (a, b) = (lens.unzoomed(from, @zoom), lens.unzoomed(to, @zoom))
  place = match @geometry {
    :flat => scaled(sum(a, b), 0.5)
    :hyperbolic => top_of_arc(a, b)
    :spherical => halfway_around(a, b)
  }

  lens.zoomed(place, @zoom)
}

fn difference(a: Point, b: Point) -> Point { sum(a, scaled(b, -1.0)) }

// Returns how far a point is from the straight line through a and b.
fn height(a: Point, b: Point, point: Point) -> F64 {
  along = difference(b, a)
  product(difference(point, a), conjugate(along)).y.abs() / length(along)
}

// A hyperbolic edge is an arc of a circle. At each end, `lean` has the angle between it and its
// chord.
fn top_of_arc(a: Point, b: Point) -> Point {
  lean = difference(unit(0.0), product(conjugate(a), b))
  bulge = lean.y / (length(lean) + lean.x)
  sum(a, product(difference(b, a), Point { x: 0.5, y: -0.5 * bulge }))
}

// Returns how far a place on a sphere is from the far point, in radians. Limits are set on this and
// not on a radius, since places often fall on round radii, where rounding would decide the side.
pub fn from_far_point(point: Point) -> F64 { pi * (1.0 - length(point)).abs() }

// An edge through the far point could take either half of the rim. It takes the one that has this
// direction, which is just an angle that no edge is likely to have.
const favored_angle = 0.7390851

// Returns the point of a sphere's edge whose direction is halfway between those of two others.
fn halfway_around(a: Point, b: Point) -> Point {
  var turn = sweep(a, b)
  if pi - turn.abs() < 1e-8 and turn * sweep(a, unit(favored_angle)) < 0.0 {
    turn -= tau.copysign(turn)
  }

  // Seen from the sphere's center, the edge is a straight line, which gives this distance.
  (u, v) = (from_far_point(a), from_far_point(b))
  w = (2.0 * u.sin() * v.sin() * (turn / 2.0).cos()).abs().atan2((u + v).sin())
  scaled(unit(angle_of(a) + turn / 2.0), 1.0 - w / pi)
}

// Whether a border goes clockwise around the middle of the disk, and so has its cell outside it.
pub fn encircles_clockwise(border: [Point]) -> Bool {
  var turns = 0
  for i, a in border {
    b = border[(i + 1) % border.size]
    leftward = product(b, conjugate(a)).y
    if a.y <= 0.0 < b.y and leftward > 0.0 { turns += 1 }
    if b.y <= 0.0 < a.y and leftward < 0.0 { turns -= 1 }
  }

  turns < 0
}

// Returns the whole rim, with a point straight beyond each point of a far cell's border.
pub fn rim_beyond(border: [Point], segments: Int) -> List<Point> {
  step = 2.0 / F64(max(segments, default_segments))
  var points = List<Point>()
  for i, to in reverse border {
    from = border[(i + 1) % border.size]
    turn = sweep(from, to)

    // A line that runs straight out has one point beyond both its ends.
    if turn < 1e-9 { continue }
    extra = (turn / step).to_int() else panic("a border's points are finite")
    points.extend(rim(angle_of(from), turn, 1 + extra))
  }

  points
}

// Whether a border is inside a rim that's drawn as `count` equal lines, starting beyond its first
// point.
pub fn fits_in_rim(border: [Point], count: Int) -> Bool {
  step = tau / F64(count)
  border.all(point => {
    from_line_middle = sweep(border[0], point).floor_mod(step) - step / 2.0
    length(point) * from_line_middle.cos() < (step / 2.0).cos()
  })
}

// Returns points along the rim, counterclockwise, and leaves out the one where the turn ends.
pub fn rim(from: F64, turn: F64, count: Int) -> List<Point> {
  List.filled_by(count, i => unit(from + turn * F64(i) / F64(count)))
}
