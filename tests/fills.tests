// Which cells `outlines_within` gives, and in what order.

import tilings { Cell, InvalidRadius, Outline, Tiling, View, origin }
import ./helpers/formulas { at, gap, magnified, middle, polar, radius }
import ./helpers/inputs { Drags, Offset, Spot, Zoom, drag_about, rim_shapes, shapes, wander }
import ./helpers/pictures { are_near, fit_together, has_moved, is_on_disk, points, shows, winding }

fn filled(edit tiling: Tiling, view: View, limit: F64) -> List<List<Int>> {
  tiling.outlines_within(view, limit).map(outline => tiling.address(outline.cell))
}

const radii: List<F64> = [0.0, 0.5, 0.9, 0.99]

test "fills of heptagons, before and after a drag" {
  var tiling = Tiling(7, 3)
  expect radii.map(limit => tiling.outlines_within(View {}, limit).size) == [1, 8, 85, 1079]

  view = tiling.dragged(View {}, at(0.5, 0.2), at(-0.3, 0.4))
  fills = radii.map(limit => tiling.outlines_within(view, limit))
  expect fills.map(fill => fill.size) == [1, 8, 91, 1077]
  expect fills.all(fill => tiling.address(fill[0].cell) == [0, 4])
}

test "fills of hexagons and triangles, before and after a drag" {
  (sides, meeting, before, after) = each((6, 3, [19, 121], [17, 116]), (3, 6, [37, 229], [35, 231]))
  var tiling = Tiling(sides, meeting)
  expect [0.5, 0.8].map(limit => tiling.outlines_within(View {}, limit).size) == before

  view = tiling.dragged(View {}, at(0.5, 0.2), at(-0.3, 0.4))
  expect [0.5, 0.8].map(limit => tiling.outlines_within(view, limit).size) == after
  expect shows(edit tiling, view, [], -0.643181, 0.148565)
}

test "a fill of octagons grows just the cells that it draws" {
  var tiling = Tiling(8, 8)
  expect tiling.outlines_within(View {}, 0.99).size == 393 and tiling.size() == 393
}

test "a radius that isn't on the disk fails, and grows nothing" {
  var tiling = Tiling(each(4, 6, 7), 3)
  limit = each(1.0, -0.1, F64.nan(), F64.infinity(), -F64.smallest_normal())
  expect tiling.outlines_within(View {}, limit) fails InvalidRadius { .. }
  expect tiling.size() == 1
}

test "a bad radius is named in its error" {
  var tiling = Tiling(7, 3), message = ""
  _ = tiling.outlines_within(View {}, 1.5) catch error { message = "{error}" }
  expect message == "a radius on the disk has to be at least 0 and under 1, not 1.5"
}

test "a cell that just touches the circle is in the fill" {
  var cube = Tiling(4, 3)
  view = View { rotation: each(0.0, 1.0, 2.0) }
  expect [0.2499, 0.25].map(limit => cube.outlines_within(view, limit).size) == [1, 5]
  expect cube.outlines_within(cube.dragged(View {}, at(0.25, 0.0), middle), 0.0).size == 2
}

test "the largest radius takes in all of a sphere, even with the far point on a corner" {
  var tiling = Tiling(3, 3)
  expect tiling.outlines_within(View {}, 1.0.nextafter(0.0)).size == 4
}

// Returns how near a finely drawn cell's edges come to the middle. It's a little too much.
fn cell_clearance(edit tiling: Tiling, view: View, cell: Cell) -> F64 {
  edges = tiling.outline(View { ..view, segments: 100 }, cell).edges
  edges.flat_map(line => line.map(radius)).min_by(away => away) else panic("a cell has edges")
}

// Expects a fill to have its center, and then just the cells that come within `limit`, which is
// measured with a zoom of 1. The cell under the middle is in reach even if none of its edges is.
fn expect_just_cells_in_reach(
  edit tiling: Tiling,
  view: View,
  fill: [Outline],
  limit: F64,
  under_middle: Cell,
) {
  cells = fill.map(outline => outline.cell)
  expect cells[0] == view.center and cells.has(under_middle) and Set.of(cells).size == cells.size
  expect fit_together(edit tiling, fill)
  for outline in [fill[0], fill[fill.size - 1]] {
    expect are_near(points(outline), points(tiling.outline(view, outline.cell)))
  }

  // An edge that's very near the middle can pass it between two points.
  margin = if limit < 0.1 { 0.02 } else { 0.002 }
  plain = View { ..view, zoom: 1.0 }
  for cell in cells[1..] {
    expect cell == under_middle or cell_clearance(edit tiling, plain, cell) <= limit + margin
  }

  beyond = Set.of(cells.flat_map(cell => tiling.neighbors(cell))).difference(Set.of(cells))
  for cell in beyond {
    expect cell_clearance(edit tiling, plain, cell) > limit - 1e-9
  }
}

test "a fill has just the cells that come within its radius, each once" (drags: Drags, size: u8) {
  (sides, meeting) = each(shapes)
  var tiling = Tiling(sides, meeting)
  view = drag_about(edit tiling, View { rotation: 1.0 }, drags)
  limit = 0.8 * F64(size) / 255.0
  fill = tiling.outlines_within(view, limit)
  expect_just_cells_in_reach(edit tiling, view, fill, limit, view.center)
}

test "the order of a fill doesn't depend on what's been grown" (turns: List<u8>, drags: Drags) {
  (sides, meeting) = each(shapes)
  var fresh = Tiling(sides, meeting), used = Tiling(sides, meeting)
  _ = used.rings(wander(edit used, origin, turns), 2)
  in_fresh = drag_about(edit fresh, View { segments: 1 }, drags)
  in_used = drag_about(edit used, View { segments: 1 }, drags)
  expect filled(edit fresh, in_fresh, 0.8) == filled(edit used, in_used, 0.8)
}

// With a zoom, the radius is measured in the zoomed picture.

test "zoomed fills of heptagons" {
  var tiling = Tiling(7, 3)
  (zoom, count) = each((0.25, 435), (0.5, 204), (1.0, 85), (2.0, 43))
  fill = tiling.outlines_within(View { zoom }, 0.9)
  expect fill.size == count and fill[0].cell == origin
  expect tiling.outlines_within(View { zoom }, 1.0) fails InvalidRadius { .. }
}

test "a zoomed fill is a plain fill seen through the lens" (drags: Drags, size: u8, pick: Zoom) {
  (sides, meeting) = each(shapes)
  var tiling = Tiling(sides, meeting)
  plain = drag_about(edit tiling, View { rotation: 1.0, segments: 1 }, drags)
  (limit, zoom) = (0.8 * F64(size) / 255.0, pick.factor())
  before = tiling.outlines_within(plain, limit)
  after = tiling.outlines_within(View { ..plain, zoom }, magnified(at(limit, 0.0), zoom).x)
  expect before.size == after.size
  for i, outline in before { expect has_moved(outline, after[i], zoom) }
}

test "a zoomed fill has the cells that just touch it, and takes any radius from 0 to under 1" {
  var cube = Tiling(4, 3)
  view = View { rotation: each(0.0, 1.0, 2.0), zoom: each(0.25, 0.7, 3.0, 10.0) }
  touching = magnified(at(0.25, 0.0), view.zoom).x
  limits = [0.0, touching - 1e-9, touching, 1.0.nextafter(0.0)]
  expect limits.map(limit => cube.outlines_within(view, limit).size) == [1, 1, 5, 6]
}

// An offset that wasn't set by a drag in this shape can be anywhere.

// Whether a fill gives the origin, and then the cells at these addresses in some order.
fn fills(edit tiling: Tiling, view: View, limit: F64, others: List<List<Int>>) -> Bool {
  found = filled(edit tiling, view, limit)
  found[0].is_empty() and found[1..].sorted() == others.sorted()
}

test "a fill has the cells in reach of a view from another shape" {
  var octagons = Tiling(8, 8), tiling = Tiling(7, 3)
  view = octagons.dragged(View {}, at(0.6, 0.0), middle)
  expect fills(edit tiling, view, 0.3, [[0], [0, 2], [0, 3], [0, 4], [1, 2]])
  expect fills(edit tiling, view, 0.0, [[0]])
  expect tiling.outlines_within(view, 0.6).size == 17
  expect fills(edit tiling, View { ..view, zoom: 2.0 }, 0.3, [[0], [0, 3], [0, 4]])

  fill = tiling.outlines_within(view, 0.0)
  expect gap(fill[0].middle, at(-0.6, 0.0)) < 1e-6
  expect gap(fill[1].middle, at(-0.146804, 0.0)) < 1e-6
}

test "a fill has the cells in reach of an offset that's set by hand" {
  var squares = Tiling(4, 4), sphere = Tiling(3, 5), heptagons = Tiling(7, 3)
  view = View { offset: at(0.6, 0.0) }
  expect fills(edit squares, view, 0.1, [[0], [0, 2]])
  expect fills(edit sphere, view, 0.1, [[0], [0, 1], [0, 2], [0, 1, 2], [0, 2, 1]])

  far = View { offset: at(0.9, 0.3) }
  expect fills(edit heptagons, far, 0.0, [[1, 2, 3, 4]])
  for (limit, count) in [(0.5, 11), (0.9, 95)] {
    fill = heptagons.outlines_within(far, limit)
    expect fill.size == count and fill[0].cell == origin
  }
}

test "a fill has the thin cells that are deep in a corner" {
  var tiling = Tiling(3, Int.max_value())
  view = View { offset: at(-0.999999, 0.0), segments: 1 }
  cells = tiling.outlines_within(view, 1e-5).map(outline => outline.cell)
  for step in -9..=9 {
    expect cells.has(try tiling.cell_under(view, at(0.0, 1e-6 * F64(step))))
  }
}

test "with any offset, a fill has its center and then just the cells in reach" (
  spot: Spot,
  size: u8,
  pick: Zoom,
) {
  (sides, meeting) = each(shapes)
  var tiling = Tiling(sides, meeting)
  center = tiling.neighbor(origin, 1)
  plain = View { center, rotation: 1.0, segments: 1, offset: spot.within(1.0) }
  (view, limit) = (View { ..plain, zoom: pick.factor() }, 0.7 * F64(size) / 255.0)
  fill = tiling.outlines_within(view, magnified(at(limit, 0.0), view.zoom).x)
  under_middle = try tiling.cell_under(view, middle)
  expect_just_cells_in_reach(edit tiling, view, fill, limit, under_middle)
}

test "with any offset, a fill's order doesn't depend on what's grown" (
  turns: List<u8>,
  spot: Spot,
) {
  (sides, meeting) = each(shapes)
  var fresh = Tiling(sides, meeting), used = Tiling(sides, meeting)
  _ = used.rings(wander(edit used, origin, turns), 2)
  view = View { segments: 1, offset: spot.within(1.0) }
  expect filled(edit fresh, view, 0.5) == filled(edit used, view, 0.5)
}

test "a fill spreads from its center, even if rounding puts the offset just beyond a corner" {
  var tiling = Tiling(4, 4)
  corner = 0.3 / 2.0.sqrt() + each(-1e-3, -1e-15, 0.0, 1e-15)
  expect filled(edit tiling, View { offset: at(-corner, corner) }, 0.1) == [[], [1], [2], [2, 1]]
}

test "a fill leaves no hole in any view" (offset: Offset, degrees: u16) {
  (sides, meeting) = each(rim_shapes)
  var tiling = Tiling(sides, meeting)
  view = View { rotation: F64(degrees).to_radians(), offset: offset.point() }
  fill = tiling.outlines_within(view, 0.5)
  under_middle = tiling.cell_under(view, middle)
  expect fill.all(is_on_disk) and fill.any(outline => outline.cell == under_middle)
  for i in 1..=20 {
    point = polar(0.023 * F64(i), 2.4 * F64(i))
    expect fill.any(outline => winding(outline, point) == 1)
  }
}
