// Helpers for looking at outlines.

import tilings { Cell, Outline, Point, Side, Tiling }
import ./places { gap, radius }

pub fn points(outline: Outline) -> List<Point> {
  (outline.edges + outline.borders).flat_map(line => line) + [outline.middle]
}

pub fn is_on_disk(outline: Outline) -> Bool {
  points(outline).all(point => radius(point) < 1.0 + 1e-12)
}

pub fn are_near(a: [Point], b: [Point]) -> Bool {
  a.size == b.size and List.filled_by(a.size, i => gap(a[i], b[i])).all(error => error < 1e-9)
}

// This is positive if the point is on the left of the line from a to b.
pub fn leftness(a: Point, b: Point, point: Point) -> F64 {
  (b.x - a.x) * (point.y - a.y) - (b.y - a.y) * (point.x - a.x)
}

pub fn lines(border: [Point]) -> List<(Point, Point)> {
  List.filled_by(border.size, i => (border[i], border[(i + 1) % border.size]))
}

// Lines that only touch, as those of neighboring cells do, don't count.
pub fn any_cross(all: [(Point, Point)]) -> Bool {
  all.any(((a, b)) => all.any(((c, d)) => separates(a, b, c, d) and separates(c, d, a, b)))
}

// Whether the line through a and b passes between c and d.
fn separates(a: Point, b: Point, c: Point, d: Point) -> Bool {
  (one, other) = (leftness(a, b, c), leftness(a, b, d))
  min(one, other) < -1e-9 and max(one, other) > 1e-9
}

// Whether the outlines are on the disk, and each edge is the same as its neighbor's.
pub fn fit_together(edit tiling: Tiling, outlines: [Outline]) -> Bool {
  by_cell = Map.of(outlines, outline => (outline.cell, outline))
  for outline in outlines {
    for edge, line in outline.edges {
      twin = tiling.cross(Side { cell: outline.cell, edge })
      other = by_cell.get(twin.cell) else continue
      if not are_near(line, other.edges[twin.edge].reversed()) { return false }
    }
  }

  outlines.all(is_on_disk)
}

// Counts how many times the borders go counterclockwise around a point.
pub fn winding(outline: Outline, point: Point) -> Int {
  var turns = 0
  for border in outline.borders {
    for i, a in border {
      b = border[(i + 1) % border.size]
      if a.y <= point.y < b.y and leftness(a, b, point) > 0.0 { turns += 1 }
      if b.y <= point.y < a.y and leftness(a, b, point) < 0.0 { turns -= 1 }
    }
  }

  turns
}

// Whether either fill rule paints a point for this cell, and for no other.
pub fn is_only_in(outlines: [Outline], cell: Cell, point: Point) -> Bool {
  outlines.any(outline => outline.cell == cell)
    and outlines.all(outline => winding(outline, point) == if outline.cell == cell { 1 } else { 0 })
}
