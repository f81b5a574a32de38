// A sphere's far point is spread over the whole rim, so the cells there have the rim as a border.
// It's drawn as straight lines too, and they mustn't cut across those cells' edges.

import math { tau }
import ./rounding
import ./space { Point, angle_of, conjugate, length, product, sweep, unit }

// Whether a border goes clockwise around the middle of the disk, and so has its cell outside it.
pub fn encircles_clockwise(border: [Point]) -> Bool {
  var turns = 0
  for i, a in border {
    b = border[(i + 1) % border.size]
    leftward = product(b, conjugate(a)).y
    if a.y <= 0.0 < b.y and leftward > 0.0 { turns += 1 }
    if b.y <= 0.0 < a.y and leftward < 0.0 { turns -= 1 }
  }

  turns < 0
}

// Where the points of a far cell's rim go.
pub type Spacing =
  // As many as its border has, evenly spaced, and starting beyond its first corner.
  | even
  // The same, but doubled until the border fits inside them.
  | even_and_clear
  // One straight beyond each point of its border, and more to keep them within this angle.
  | following(F64)

// Returns the whole rim, to go around a far cell's border.
pub fn around(border: [Point], spacing: Spacing) -> List<Point> {
  match spacing {
    :even => arc(border[0], tau, border.size)
    :even_and_clear => arc(border[0], tau, count_to_clear(border))
    :following(step) => arcs_beyond(border, step)
  }
}

// Returns the stretch of the rim that runs counterclockwise between two of its points.
pub fn between(from: Point, to: Point, count: Int) -> List<Point> {
  arc(from, (angle_of(to) - angle_of(from)).floor_mod(tau), count)
}

fn count_to_clear(border: [Point]) -> Int {
  var count = border.size
  while not fits_inside(border, count) { count *= 2 }
  count
}

// Whether a border is inside a rim that's drawn as `count` equal lines, starting beyond its first
// point.
fn fits_inside(border: [Point], count: Int) -> Bool {
  step = tau / F64(count)
  border.all(point => {
    from_line_middle = sweep(border[0], point).floor_mod(step) - step / 2.0
    length(point) * from_line_middle.cos() < (step / 2.0).cos()
  })
}

fn arcs_beyond(border: [Point], step: F64) -> List<Point> {
  var points = List<Point>()
  for i, to in reverse border {
    from = border[(i + 1) % border.size]
    turn = sweep(from, to)

    // A line that runs straight out has one point beyond both its ends.
    if turn < rounding.least_turn { continue }
    extra = (turn / step).to_int() else panic("a border's points are finite")
    points.extend(arc(from, turn, 1 + extra))
  }

  points
}

// Returns points along the rim, counterclockwise from straight beyond a point. It leaves out the
// one where the turn ends.
fn arc(from: Point, turn: F64, count: Int) -> List<Point> {
  start = angle_of(from)
  List.filled_by(count, i => unit(start + turn * F64(i) / F64(count)))
}
