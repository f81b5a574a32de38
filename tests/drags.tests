// Where a drag goes, how it's undone, how far it reaches and what rounding can do to it.

import math { tau }
import tilings { Cell, Geometry, Point, Tiling, View, origin }
import ./helpers/formulas { at, distance, gap, magnified, middle, polar, radius }
import ./helpers/inputs {
  Drag, Drags, Offset, Spot, Zoom, drag_about, off_board, rim_shapes, shapes, spot_limit,
}
import ./helpers/pictures {
  are_alike, clicked, distances, fit_together, is_on_disk, middle_of, points, sample_outlines,
  shows,
}

test "a drag among heptagons, and back" {
  var tiling = Tiling(7, 3)
  (from, to, first) = (at(0.5, 0.2), at(-0.3, 0.4), tiling.neighbor(origin, 0))
  view = tiling.dragged(View {}, from, to)
  expect tiling.address(view.center) == [0, 4]
  expect shows(edit tiling, view, [], -0.625507, 0.487640)
  expect tiling.cell_under(View {}, from) == first and tiling.cell_under(view, to) == first

  back = tiling.dragged(view, to, from)
  expect back.center == origin and shows(edit tiling, back, [], 0.0, 0.0)
  expect shows(edit tiling, back, [0], 0.496970, 0.0)
}

fn drag_around_triangle(edit tiling: Tiling) -> View {
  var view = tiling.dragged(View {}, middle, at(0.5, 0.0))
  view = tiling.dragged(view, at(0.5, 0.0), at(0.0, 0.5))
  tiling.dragged(view, at(0.0, 0.5), middle)
}

test "dragging around a triangle of heptagons turns the picture" {
  var tiling = Tiling(7, 3)
  view = drag_around_triangle(edit tiling)
  expect shows(edit tiling, view, [], 0.0, 0.0)
  expect shows(edit tiling, view, [0], 0.438503, -0.233868)
}

test "dragging around a triangle doesn't turn the plane, but can turn a sphere by a quarter" {
  (sides, was, now) =
    each((6, at(0.344042, 0.0), at(0.344042, 0.0)), (5, at(0.352416, 0.0), at(0.0, 0.352416)))

  var tiling = Tiling(sides, 3)
  expect shows(edit tiling, View {}, [0], was.x, was.y)
  view = drag_around_triangle(edit tiling)
  expect view.center == origin and shows(edit tiling, view, [0], now.x, now.y)
}

test "a drag that doesn't move still finds the center, if the offset was outside it" {
  var tiling = Tiling(7, 3)
  view = tiling.dragged(View { offset: at(0.9, 0.3) }, at(0.2, 0.1), at(0.2, 0.1))
  expect tiling.address(view.center) == [1, 2, 3, 4] and shows(edit tiling, view, [], -0.9, -0.3)
  expect tiling.outlines_within(view, 0.5).size == 10
}

test "drags along a row of squares add up" {
  var tiling = Tiling(4, 4)
  var view = tiling.dragged(View {}, at(0.5, 0.0), middle)
  expect tiling.address(view.center) == [0, 2] and shows(edit tiling, view, [], -0.5, 0.0)
  for _ in 1..1000 { view = tiling.dragged(view, at(0.5, 0.0), middle) }
  expect tiling.distance(origin, view.center) == 2357
}

// Returns where the middles of some cells are drawn.
fn middles(edit tiling: Tiling, view: View, cells: [Cell]) -> List<Point> {
  cells.map(cell => middle_of(edit tiling, view, cell))
}

test "a drag carries its place along the shortest line" (drags: Drags, last: Drag) {
  (sides, meeting) = each(shapes)
  var tiling = Tiling(sides, meeting)
  (from, to) = (last.from.within(spot_limit(tiling)), last.to.within(spot_limit(tiling)))
  before = drag_about(edit tiling, View { rotation: 1.0, segments: 1 }, drags)
  after = tiling.dragged(before, from, to)
  expect after.segments == 1

  // Each cell is as far from the place as it was.
  geometry = tiling.geometry()
  held = try tiling.cell_under(before, from)
  cells = tiling.neighbors(held)
  (were, are) = (middles(edit tiling, before, cells), middles(edit tiling, after, cells))
  for i, was in were {
    expect distance(geometry, are[i], to).is_near(distance(geometry, was, from), 1e-7)
  }

  // That leaves only a spin. Without one, what was at `to` goes as far again along the same line.
  length = distance(geometry, from, to)
  ahead = tiling.neighbors(try tiling.cell_under(before, to))
  for i, was in middles(edit tiling, before, ahead) {
    now = middle_of(edit tiling, after, ahead[i])
    (near, far) = (distance(geometry, now, to), distance(geometry, now, from))
    expect is_on_line(geometry, length, near, far, distance(geometry, was, to))
  }

  back = tiling.dragged(after, to, from)
  expect are_alike(edit tiling, back, before, held)
}

// Three places are on a line, `length` apart. This says whether a point can be these distances from
// the middle one, the first and the last, by Stewart's theorem.
fn is_on_line(geometry: Geometry, length: F64, near: F64, first: F64, last: F64) -> Bool {
  (ends, between) = match geometry {
    :spherical => (first.cos() + last.cos(), 2.0 * near.cos() * length.cos())
    :flat => (first * first + last * last, 2.0 * (near * near + length * length))
    :hyperbolic => (first.cosh() + last.cosh(), 2.0 * near.cosh() * length.cosh())
  }

  ends.is_near(between, 1e-5 * max(1.0, ends))
}

test "a dragged view's center is under the middle of the disk" (drags: Drags) {
  (sides, meeting) = each(shapes)
  var tiling = Tiling(sides, meeting)
  view = drag_about(edit tiling, View { segments: 1 }, drags)
  own = radius(middle_of(edit tiling, view, view.center))
  others = middles(edit tiling, view, tiling.neighbors(view.center))
  expect others.all(other => own < radius(other) + 1e-9)
}

test "a zoomed drag among heptagons, and then a new zoom or a pan" {
  var tiling = Tiling(7, 3)
  start = View { zoom: 2.0 }
  view = tiling.dragged(start, at(0.5, 0.2), at(-0.3, 0.4))
  expect tiling.address(view.center) == [0] and view.zoom == 2.0
  expect shows(edit tiling, view, [], -0.647679, 0.285498)
  expect clicked(edit tiling, start, 0.5, 0.2) == [0]
  expect clicked(edit tiling, view, -0.3, 0.4) == [0]
  expect shows(edit tiling, View { ..view, zoom: 1.0 }, [], -0.460942, 0.203184)

  panned = tiling.panned(view, 3)
  expect tiling.address(panned.center) == [0, 3] and panned.zoom == 2.0
  expect shows(edit tiling, panned, [], -0.747021, 0.487200)
}

test "at any zoom, a drag leaves its place under the pointer" (
  drags: Drags,
  last: Drag,
  pick: Zoom,
) {
  (sides, meeting) = each(shapes)
  var tiling = Tiling(sides, meeting)
  zoom = pick.factor()
  (from, to) =
    (last.from.within(spot_limit(tiling, zoom)), last.to.within(spot_limit(tiling, zoom)))
  before = drag_about(edit tiling, View { rotation: 1.0, segments: 1, zoom }, drags)
  after = tiling.dragged(before, from, to)
  expect after.zoom == zoom

  held = try tiling.cell_under(before, from)
  were = distances(edit tiling, before, held, from)
  for i, now in distances(edit tiling, after, held, to) { expect now.is_near(were[i], 1e-7) }
}

test "a long way among heptagons, the board is as exact as ever" {
  var tiling = Tiling(7, 3), view = View {}
  tiling.set(origin, ())
  for _ in 0..100_000 { view = tiling.dragged(view, at(0.5, 0.0), middle) }
  expect tiling.distance(origin, view.center) > 100_000 and tiling.occupied() == [origin]

  outlines = tiling.outlines_within(view, 0.9)
  expect outlines.size > 80 and fit_together(edit tiling, outlines)
  expect outlines.all(outline => tiling.cell_under(view, outline.middle) == outline.cell)
}

// Dragging straight back restores the picture.

fn expect_drag_is_undone(edit tiling: Tiling, view: View, from: Point, to: Point, rounding: F64) {
  back = tiling.dragged(tiling.dragged(view, from, to), to, from)
  before = sample_outlines(edit tiling, view).flat_map(points)
  after = sample_outlines(edit tiling, back).flat_map(points)
  expect before.size == after.size
  for i, point in before { expect gap(point, after[i]) < rounding }
}

test "dragging back restores every point of the picture" (drag: Drag) {
  (sides, meeting) = each(shapes + [(3, 100)])
  var tiling = Tiling(sides, meeting)
  (from, to) = (drag.from.within(spot_limit(tiling)), drag.to.within(spot_limit(tiling)))
  view = View { rotation: 1.0, segments: each(1, 8) }
  expect_drag_is_undone(edit tiling, view, from, to, 1e-9)
}

// The further a drag goes, the more it magnifies the rounding of the view that it returns.
fn rounding_of(tiling: Tiling, view: View, from: Point, to: Point) -> F64 {
  is_long = [from, to].any(point => radius(magnified(point, 1.0 / view.zoom)) > 0.95)
  if is_long and tiling.geometry() != :spherical { 1e-6 } else { 1e-9 }
}

test "at any zoom, dragging back restores every point of the picture" (drag: Drag, pick: Zoom) {
  (sides, meeting) = each(shapes + [(3, 100)])
  var tiling = Tiling(sides, meeting)
  view = View { rotation: 1.0, zoom: pick.factor() }
  limit = spot_limit(tiling, view.zoom)
  (from, to) = (drag.from.within(limit), drag.to.within(limit))
  expect_drag_is_undone(edit tiling, view, from, to, rounding_of(tiling, view, from, to))
}

test "a drag from rim to rim keeps hold of its cell and can be undone, at both limits of the zoom" {
  (sides, meeting) = each((4, 3), (3, 5), (7, 3), (8, 8), (20, 3), (3, 100))
  var tiling = Tiling(sides, meeting)
  view = View { zoom: each(0.25, 10.0) }
  turned = View { ..view, rotation: 1.0 }
  for step in 2..22 {
    (from, to) = (polar(0.9949, F64(step)), polar(0.9949, F64(step) + 3.0))
    held = tiling.cell_under(view, from)
    expect tiling.cell_under(tiling.dragged(view, from, to), to) == held
    expect_drag_is_undone(edit tiling, turned, from, to, rounding_of(tiling, turned, from, to))
  }
}

test "ten drags among heptagons can be retraced" {
  var tiling = Tiling(7, 3), view = View {}
  (from, to) = (at(0.5, 0.2), at(-0.3, 0.4))
  for _ in 0..10 { view = tiling.dragged(view, from, to) }
  for _ in 0..10 { view = tiling.dragged(view, to, from) }
  expect view.center == origin and shows(edit tiling, view, [], 0.0, 0.0)
}

test "a drag between opposite places of a sphere arrives, and can be undone" (spot: Spot) {
  var tiling = Tiling(4, 3)
  first = tiling.neighbor(origin, 0)
  view = tiling.dragged(View {}, at(0.5, 0.0), spot.within(0.9))
  from = middle_of(edit tiling, view, first)
  if radius(from) < 0.01 { return }

  to = at(from.x - from.x / radius(from), from.y - from.y / radius(from))
  after = tiling.dragged(view, from, to)
  expect gap(middle_of(edit tiling, after, first), to) < 1e-9
  expect are_alike(edit tiling, tiling.dragged(after, to, from), view, first)
}

// A drag reaches to the end of the board, except in the plane, whose cells are squeezed so thin
// near the rim that its reach is shorter.

test "a drag from or to a point off the board changes nothing" {
  var tiling = Tiling(each(4, 6, 7), 3)
  (view, point) = (each(View {}, View { rotation: 7.0, offset: at(0.1, 0.0) }), each(off_board))
  expect tiling.dragged(view, middle, point) == view and tiling.dragged(view, point, middle) == view
  expect tiling.size() == 1
}

test "the board ends at 0.995 in the zoomed picture" {
  var tiling = Tiling(each(4, 6, 7), 3)
  view = View { zoom: each(0.5, 2.0, 10.0) }
  for point in off_board {
    expect tiling.cell_under(view, point) is none
    expect tiling.dragged(view, point, at(0.1, 0.0)) == view
    expect tiling.dragged(view, at(0.1, 0.0), point) == view
  }

  expect tiling.size() == 1
  for point in [at(0.994, 0.0), at(0.995, 0.0)] {
    expect tiling.cell_under(view, point) is not none
    after = tiling.dragged(view, point, middle)

    // A drag in the plane only reaches this far when it's zoomed well in.
    if tiling.geometry() == :flat and view.zoom < 10.0 {
      expect after == view
    } else {
      expect after.center == tiling.cell_under(view, point)
    }
  }
}

const flat_shapes: List<(Int, Int)> = [(4, 4), (3, 6), (6, 3)]

test "a drag that's out of reach in the plane changes nothing and grows nothing" {
  (sides, meeting) = each(flat_shapes)
  (zoom, from, to) = each(
    (0.25, at(0.93, 0.0), middle),
    (0.25, middle, at(0.93, 0.0)),
    (1.0, at(0.985, 0.0), middle),
    (10.0, at(0.996, 0.0), middle),
    (0.25, at(0.7035, 0.7035), at(-0.7035, -0.7035)),
  )

  var tiling = Tiling(sides, meeting)
  expect tiling.dragged(View { zoom }, from, to) == View { zoom } and tiling.size() == 1
}

test "a drag that's just in reach among squares goes all the way" {
  var tiling = Tiling(4, 4)
  (zoom, x, steps) = each((0.25, 0.92, 75), (1.0, 0.97, 50), (10.0, 0.994, 25))
  view = tiling.dragged(View { zoom }, at(x, 0.0), middle)
  expect tiling.distance(origin, view.center) == steps
}

test "three long swipes across zoomed-out squares" {
  var tiling = Tiling(4, 4), view = View { zoom: 0.25 }
  for _ in 0..3 {
    view = tiling.dragged(view, at(0.65, 0.65), at(-0.65, -0.65))
  }

  expect tiling.size() == 99_225
}

test "a click in the plane reaches further than a drag" {
  var tiling = Tiling(4, 4)
  cell = try tiling.cell_under(View { zoom: 0.25 }, at(0.93, 0.0))
  expect tiling.distance(origin, cell) == 85
}

test "a drag in curved space reaches the whole board" {
  var tiling = Tiling(each(7, 4), 3)
  view = tiling.dragged(View { zoom: 0.25 }, at(0.99, 0.0), middle)
  expect gap(tiling.outline(view, origin).middle, at(-0.99, 0.0)) < 1e-6
}

test "a drag near the plane's rim is cheap, and moves just when it's in reach" (
  out: u8,
  degrees: u16,
  spot: Spot,
  pick: Zoom,
) {
  (sides, meeting) = each(flat_shapes)
  var tiling = Tiling(sides, meeting)
  before = View { rotation: 1.0, offset: at(0.1, 0.0), zoom: pick.factor() }

  // These places run from 0.96 to the rim, and step over 0.98, where either answer will do.
  place = polar(0.96 + 0.04 * (F64(out) + 0.5) / 256.0, F64(degrees).to_radians())
  (far, other) = (magnified(place, before.zoom), spot.within(0.995))
  (from, to) = each((far, other), (other, far), (far, at(-far.x, -far.y)))
  after = tiling.dragged(before, from, to)
  expect tiling.size() < 12_000

  longest = max(radius(from), radius(to))
  if longest > 0.995 or magnified(at(longest, 0.0), 1.0 / before.zoom).x > 0.98 {
    expect after == before and tiling.size() == 1
  } else {
    expect tiling.cell_under(after, to) == tiling.cell_under(before, from)
  }
}

// An offset can be so near the rim that rounding decides where the view is. Drags lead there in
// huge shapes, and a view can be set there in any shape.

test "a drag that rounding takes over the rim returns a view" {
  var tiling = Tiling(8, 8)
  view = tiling.dragged(View { offset: at(1.0 - 1e-15, 0.0) }, at(0.9, 0.1), at(-0.9, 0.0))
  expect tiling.cell_under(view, middle) is not none
}

test "a drag that rounding puts right on the rim comes to an end" {
  var tiling = Tiling(each(7, 8), 3)
  view = tiling.dragged(View { offset: at(1.0 - 1e-15, 0.0) }, at(0.9, 0.0), at(-0.9, 0.0))
  expect tiling.cell_under(view, middle) is not none and tiling.size() < 300
}

test "a drag on any view returns one that can be clicked and drawn" (
  offset: Offset,
  drags: Drags,
  pick: Zoom,
) {
  (sides, meeting) = each(rim_shapes)
  var tiling = Tiling(sides, meeting)
  var view = View { offset: offset.point(), segments: 1, zoom: pick.factor() }
  limit = spot_limit(tiling, view.zoom)

  // The first drag pushes the offset straight at the rim.
  outward = (polar(0.9 * limit, tau * F64(offset.around) / 24.0), middle)
  others = drags.map(drag => (drag.from.within(limit), drag.to.within(limit)))
  for (from, to) in [outward] + others {
    after = tiling.dragged(view, from, to)
    expect tiling.cell_under(after, to) is not none
    expect is_on_disk(tiling.outline(after, after.center))

    // Only rounding may keep it from moving.
    expect after != view or gap(from, to) < 1e-9 or radius(view.offset) > 1.0 - 1e-6
    view = after
  }
}

test "extreme numbers can be dragged, clicked and filled" {
  (sides, meeting) = each((3, Int.max_value()), (3, 1_000_000), (1000, 3), (100, Int.max_value()))
  var tiling = Tiling(sides, meeting)
  var view = View { rotation: each(0.0, F64.max_value()), zoom: each(1.0, 0.25, 10.0) }
  for step in 0..20 {
    (from, to) = (polar(0.9, F64(step)), polar(0.5, 2.0 * F64(step)))
    held = tiling.cell_under(view, from)
    view = tiling.dragged(view, from, to)
    expect tiling.cell_under(view, to) == held
    expect tiling.outlines_within(view, 0.5).all(is_on_disk)
  }
}
