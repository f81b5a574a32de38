// Helpers that look at what a view draws.

import math { tau }
import tilings { Cell, Outline, Point, Side, Tiling, View }
import ./formulas { at, distance, gap, magnified, polar, radius }

pub fn middle_of(edit tiling: Tiling, view: View, cell: Cell) -> Point {
  tiling.outline(view, cell).middle
}

// Whether the middle of the cell at an address is drawn at a point, to six places.
pub fn shows(edit tiling: Tiling, view: View, address: [Int], x: F64, y: F64) -> Bool {
  cell = tiling.cell_at(address) else return false
  gap(middle_of(edit tiling, view, cell), at(x, y)) < 1e-6
}

// Returns the address of the cell that a click gives.
pub fn clicked(edit tiling: Tiling, view: View, x: F64, y: F64) -> List<Int>? {
  cell = try tiling.cell_under(view, at(x, y))
  tiling.address(cell)
}

// Returns the true distances from the place that's drawn at a point to the middles of a cell and of
// its neighbors. No other place has the same ones.
pub fn distances(edit tiling: Tiling, view: View, cell: Cell, point: Point) -> List<F64> {
  undo = 1.0 / view.zoom
  ([cell] + tiling.neighbors(cell)).map(other => {
    drawn = middle_of(edit tiling, view, other)
    distance(tiling.geometry(), magnified(point, undo), magnified(drawn, undo))
  })
}

// Whether two views draw a cell's neighbors in the same places.
pub fn are_alike(edit tiling: Tiling, a: View, b: View, cell: Cell) -> Bool {
  tiling.neighbors(cell).all(neighbor => {
    (one, other) = (middle_of(edit tiling, a, neighbor), middle_of(edit tiling, b, neighbor))
    distance(tiling.geometry(), one, other) < 1e-7
  })
}

// Draws the whole of a sphere, or else the center and its neighbors.
pub fn sample_outlines(edit tiling: Tiling, view: View) -> List<Outline> {
  tiling.outlines(view, if tiling.geometry() == :spherical { 9 } else { 1 })
}

pub fn points(outline: Outline) -> List<Point> {
  (outline.edges + outline.borders).flat_map(line => line) + [outline.middle]
}

pub fn is_on_disk(outline: Outline) -> Bool {
  points(outline).all(point => radius(point) < 1.0 + 1e-12)
}

pub fn is_on_rim(point: Point) -> Bool { radius(point).is_near(1.0, 1e-12) }

// Each edge's last point is left out, since the next edge starts there.
pub fn along_edges(outline: Outline) -> List<Point> {
  outline.edges.flat_map(line => line[..line.size - 1])
}

pub fn are_near(a: [Point], b: [Point]) -> Bool {
  a.size == b.size and List.filled_by(a.size, i => gap(a[i], b[i])).all(error => error < 1e-9)
}

// Whether a zoomed outline has just the points of a plain one, each moved with its place.
pub fn has_moved(plain: Outline, zoomed: Outline, zoom: F64) -> Bool {
  plain.cell == zoomed.cell
    and are_near(points(plain).map(point => magnified(point, zoom)), points(zoomed))
}

// This is positive if the point is on the left of the line from a to b.
pub fn leftness(a: Point, b: Point, point: Point) -> F64 {
  (b.x - a.x) * (point.y - a.y) - (b.y - a.y) * (point.x - a.x)
}

pub fn lines(border: [Point]) -> List<(Point, Point)> {
  List.filled_by(border.size, i => (border[i], border[(i + 1) % border.size]))
}

// Lines that only touch, as those of neighboring cells do, don't count.
pub fn any_cross(all: [(Point, Point)]) -> Bool {
  all.any(((a, b)) => all.any(((c, d)) => separates(a, b, c, d) and separates(c, d, a, b)))
}

// Whether the line through a and b passes between c and d.
fn separates(a: Point, b: Point, c: Point, d: Point) -> Bool {
  (one, other) = (leftness(a, b, c), leftness(a, b, d))
  min(one, other) < -1e-9 and max(one, other) > 1e-9
}

// Whether the outlines are on the disk, and each edge is the same as its neighbor's.
pub fn fit_together(edit tiling: Tiling, outlines: [Outline]) -> Bool {
  by_cell = Map.of(outlines, outline => (outline.cell, outline))
  for outline in outlines {
    for edge, line in outline.edges {
      twin = tiling.cross(Side { cell: outline.cell, edge })
      other = by_cell.get(twin.cell) else continue
      if not are_near(line, other.edges[twin.edge].reversed()) { return false }
    }
  }

  outlines.all(is_on_disk)
}

// Counts how many times the borders go counterclockwise around a point.
pub fn winding(outline: Outline, point: Point) -> Int {
  var turns = 0
  for border in outline.borders {
    for i, a in border {
      b = border[(i + 1) % border.size]
      if a.y <= point.y < b.y and leftness(a, b, point) > 0.0 { turns += 1 }
      if b.y <= point.y < a.y and leftness(a, b, point) < 0.0 { turns -= 1 }
    }
  }

  turns
}

// Whether either fill rule paints a point for this cell, and for no other.
pub fn is_only_in(outlines: [Outline], cell: Cell, point: Point) -> Bool {
  outlines.any(outline => outline.cell == cell)
    and outlines.all(outline => winding(outline, point) == if outline.cell == cell { 1 } else { 0 })
}

// Whether a point is at least 0.02 from every true edge, going by clicks all around it.
fn is_clear(edit tiling: Tiling, view: View, point: Point) -> Bool {
  cell = tiling.cell_under(view, point)
  for i in 0..64 {
    step = polar(0.02, tau * F64(i) / 64.0)
    if tiling.cell_under(view, at(point.x + step.x, point.y + step.y)) != cell { return false }
  }

  true
}

// A line strays furthest from its edge near its middle, so these points are the likeliest to be
// painted for the wrong cell. Short lines can't stray far.
fn beside_lines(outline: Outline) -> List<Point> {
  var found = List<Point>()
  for border in outline.borders {
    for i, a in border {
      b = border[(i + 1) % border.size]
      (dx, dy) = (b.x - a.x, b.y - a.y)
      if dx.hypot(dy) < 0.04 { continue }
      for t in [0.25, 0.5, 0.75] {
        found.push(at(a.x + t * dx - 1e-6 * dy, a.y + t * dy + 1e-6 * dx))
        found.push(at(a.x + t * dx + 1e-6 * dy, a.y + t * dy - 1e-6 * dx))
      }
    }
  }

  found
}

pub fn expect_clicks_are_seen(edit tiling: Tiling, view: View, limit: F64) {
  outlines = tiling.outlines_within(view, limit)
  scattered = List.filled_by(50, i => polar(limit * (F64(i) / 50.0).sqrt(), 2.4 * F64(i)))
  for point in scattered + outlines.flat_map(beside_lines) {
    if radius(point) >= limit { continue }

    cell = tiling.cell_under(view, point) else panic("the point is on the board")
    expect is_only_in(outlines, cell, point) or not is_clear(edit tiling, view, point)
  }
}
