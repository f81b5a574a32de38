import math { pi }
import tilings { Cell, Geometry, Point, Tiling, View, origin }
import ./helpers/formulas { at, distance, gap, middle, radius }
import ./helpers/inputs { Drag, Drags, Spot, drag_about, off_board, shapes, spot_limit }
import ./helpers/pictures { middle_of, shows }

test "a drag among heptagons, and back" {
  var tiling = Tiling(7, 3)
  (from, to, first) = (at(0.5, 0.2), at(-0.3, 0.4), tiling.neighbor(origin, 0))
  view = tiling.dragged(View {}, from, to)
  expect tiling.address(view.center) == [0, 4]
  expect shows(edit tiling, view, [], -0.625507, 0.487640)
  expect tiling.cell_under(View {}, from) == first and tiling.cell_under(view, to) == first

  back = tiling.dragged(view, to, from)
  expect back.center == origin and shows(edit tiling, back, [], 0.0, 0.0)
  expect shows(edit tiling, back, [0], 0.496970, 0.0)
}

test "ten drags among heptagons can be retraced" {
  var tiling = Tiling(7, 3), view = View {}
  (from, to) = (at(0.5, 0.2), at(-0.3, 0.4))
  for _ in 0..10 { view = tiling.dragged(view, from, to) }
  for _ in 0..10 { view = tiling.dragged(view, to, from) }
  expect view.center == origin and shows(edit tiling, view, [], 0.0, 0.0)
}

test "a dragged view can be turned and panned" {
  var tiling = Tiling(7, 3)
  view = tiling.dragged(View {}, at(0.5, 0.2), at(-0.3, 0.4))
  turned = View { ..view, rotation: view.rotation + pi / 2.0 }
  expect shows(edit tiling, turned, [], -0.487640, -0.625507)

  panned = tiling.panned(view, 1)
  expect tiling.address(panned.center) == [0, 3]
  expect shows(edit tiling, panned, [0, 3], 0.0, 0.0)
  expect shows(edit tiling, panned, [], 0.162916, 0.772624)
}

test "dragging around a triangle of heptagons turns the picture" {
  var tiling = Tiling(7, 3)
  var view = tiling.dragged(View {}, middle, at(0.5, 0.0))
  view = tiling.dragged(view, at(0.5, 0.0), at(0.0, 0.5))
  view = tiling.dragged(view, at(0.0, 0.5), middle)
  expect shows(edit tiling, view, [], 0.0, 0.0)
  expect shows(edit tiling, view, [0], 0.438503, -0.233868)
}

test "drags along a row of squares add up" {
  var tiling = Tiling(4, 4)
  var view = tiling.dragged(View {}, at(0.5, 0.0), middle)
  expect tiling.address(view.center) == [0, 2] and shows(edit tiling, view, [], -0.5, 0.0)
  for _ in 1..1000 { view = tiling.dragged(view, at(0.5, 0.0), middle) }
  expect tiling.distance(origin, view.center) == 2357
}

test "a drag from or to a point off the board changes nothing" {
  var tiling = Tiling(each(4, 6, 7), 3)
  (view, point) = (each(View {}, View { rotation: 7.0, offset: at(0.1, 0.0) }), each(off_board))
  expect tiling.dragged(view, middle, point) == view and tiling.dragged(view, point, middle) == view
  expect tiling.size() == 1
}

// Returns where the middles of some cells are drawn.
fn middles(edit tiling: Tiling, view: View, cells: [Cell]) -> List<Point> {
  cells.map(cell => middle_of(edit tiling, view, cell))
}

// Whether two views draw a cell's neighbors in the same places.
fn are_alike(edit tiling: Tiling, a: View, b: View, cell: Cell) -> Bool {
  tiling.neighbors(cell).all(neighbor => {
    (one, other) = (middle_of(edit tiling, a, neighbor), middle_of(edit tiling, b, neighbor))
    distance(tiling.geometry(), one, other) < 1e-7
  })
}

test "a drag carries its place along the shortest line" (drags: Drags, last: Drag) {
  (sides, meeting) = each(shapes)
  var tiling = Tiling(sides, meeting)
  (from, to) = (last.from.within(spot_limit(tiling)), last.to.within(spot_limit(tiling)))
  before = drag_about(edit tiling, View { rotation: 1.0, segments: 1 }, drags)
  after = tiling.dragged(before, from, to)
  expect after.segments == 1

  // Each cell is as far from the place as it was.
  geometry = tiling.geometry()
  held = try tiling.cell_under(before, from)
  cells = tiling.neighbors(held)
  (were, are) = (middles(edit tiling, before, cells), middles(edit tiling, after, cells))
  for i, was in were {
    expect distance(geometry, are[i], to).is_near(distance(geometry, was, from), 1e-7)
  }

  // That leaves only a spin. Without one, what was at `to` goes as far again along the same line.
  length = distance(geometry, from, to)
  ahead = tiling.neighbors(try tiling.cell_under(before, to))
  for i, was in middles(edit tiling, before, ahead) {
    now = middle_of(edit tiling, after, ahead[i])
    (near, far) = (distance(geometry, now, to), distance(geometry, now, from))
    expect is_on_line(geometry, length, near, far, distance(geometry, was, to))
  }

  back = tiling.dragged(after, to, from)
  expect are_alike(edit tiling, back, before, held)
}

// Three places are on a line, `length` apart. This says whether a point can be these distances from
// the middle one, the first and the last, by Stewart's theorem.
fn is_on_line(geometry: Geometry, length: F64, near: F64, first: F64, last: F64) -> Bool {
  (ends, between) = match geometry {
    :spherical => (first.cos() + last.cos(), 2.0 * near.cos() * length.cos())
    :flat => (first * first + last * last, 2.0 * (near * near + length * length))
    :hyperbolic => (first.cosh() + last.cosh(), 2.0 * near.cosh() * length.cosh())
  }

  ends.is_near(between, 1e-5 * max(1.0, ends))
}

test "a drag between opposite places of a sphere arrives, and can be undone" (spot: Spot) {
  var tiling = Tiling(4, 3)
  first = tiling.neighbor(origin, 0)
  view = tiling.dragged(View {}, at(0.5, 0.0), spot.within(0.9))
  from = middle_of(edit tiling, view, first)
  if radius(from) < 0.01 { return }

  to = at(from.x - from.x / radius(from), from.y - from.y / radius(from))
  after = tiling.dragged(view, from, to)
  expect gap(middle_of(edit tiling, after, first), to) < 1e-9
  expect are_alike(edit tiling, tiling.dragged(after, to, from), view, first)
}

test "a dragged view's center is under the middle of the disk" (drags: Drags) {
  (sides, meeting) = each(shapes)
  var tiling = Tiling(sides, meeting)
  view = drag_about(edit tiling, View { segments: 1 }, drags)
  own = radius(middle_of(edit tiling, view, view.center))
  others = middles(edit tiling, view, tiling.neighbors(view.center))
  expect others.all(other => own < radius(other) + 1e-9)
}

test "a pan does what dragging the neighbor's middle would" (drags: Drags, pick: u8) {
  (sides, meeting) = each(shapes)
  var tiling = Tiling(sides, meeting)
  view = drag_about(edit tiling, View { segments: 1 }, drags)
  edge = Int(pick) % sides
  neighbor = tiling.neighbor(view.center, edge)
  from = middle_of(edit tiling, view, neighbor)
  if radius(from) > 0.995 { return }

  by_drag = tiling.dragged(view, from, middle)
  expect are_alike(edit tiling, tiling.panned(view, edge), by_drag, neighbor)
}
