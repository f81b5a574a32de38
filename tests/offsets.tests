// Fills in views whose offset wasn't set by a drag in this shape, and so can be anywhere.

import tilings { Tiling, View, origin }
import ./helpers/formulas { at, gap, magnified, middle }
import ./helpers/inputs { Spot, Zoom, shapes, wander }
import ./helpers/pictures { are_near, cell_clearance, fit_together, points }

fn filled(edit tiling: Tiling, view: View, limit: F64) -> List<List<Int>> {
  tiling.outlines_within(view, limit).map(outline => tiling.address(outline.cell))
}

// Whether a fill gives the origin, and then the cells at these addresses in some order.
fn fills(edit tiling: Tiling, view: View, limit: F64, others: List<List<Int>>) -> Bool {
  found = filled(edit tiling, view, limit)
  found[0].is_empty() and found[1..].sorted() == others.sorted()
}

test "a fill has the cells in reach of a view from another shape" {
  var octagons = Tiling(8, 8), tiling = Tiling(7, 3)
  view = octagons.dragged(View {}, at(0.6, 0.0), middle)
  expect fills(edit tiling, view, 0.3, [[0], [0, 2], [0, 3], [0, 4], [1, 2]])
  expect fills(edit tiling, view, 0.0, [[0]])
  expect tiling.outlines_within(view, 0.6).size == 17
  expect fills(edit tiling, View { ..view, zoom: 2.0 }, 0.3, [[0], [0, 3], [0, 4]])

  fill = tiling.outlines_within(view, 0.0)
  expect gap(fill[0].middle, at(-0.6, 0.0)) < 1e-6
  expect gap(fill[1].middle, at(-0.146804, 0.0)) < 1e-6
}

test "a fill has the cells in reach of an offset that's set by hand" {
  var squares = Tiling(4, 4), sphere = Tiling(3, 5), heptagons = Tiling(7, 3)
  view = View { offset: at(0.6, 0.0) }
  expect fills(edit squares, view, 0.1, [[0], [0, 2]])
  expect fills(edit sphere, view, 0.1, [[0], [0, 1], [0, 2], [0, 1, 2], [0, 2, 1]])

  far = View { offset: at(0.9, 0.3) }
  expect fills(edit heptagons, far, 0.0, [[1, 2, 3, 4]])
  for (limit, count) in [(0.5, 11), (0.9, 95)] {
    fill = heptagons.outlines_within(far, limit)
    expect fill.size == count and fill[0].cell == origin
  }
}

test "a fill has the thin cells that are deep in a corner" {
  var tiling = Tiling(3, Int.max_value())
  view = View { offset: at(-0.999999, 0.0), segments: 1 }
  cells = tiling.outlines_within(view, 1e-5).map(outline => outline.cell)
  for step in -9..=9 {
    expect cells.has(try tiling.cell_under(view, at(0.0, 1e-6 * F64(step))))
  }
}

test "with any offset, a fill has its center and then just the cells in reach" (
  spot: Spot,
  size: u8,
  pick: Zoom,
) {
  (sides, meeting) = each(shapes)
  var tiling = Tiling(sides, meeting)
  center = tiling.neighbor(origin, 1)
  plain = View { center, rotation: 1.0, segments: 1, offset: spot.within(1.0) }
  (view, limit) = (View { ..plain, zoom: pick.factor() }, 0.7 * F64(size) / 255.0)
  fill = tiling.outlines_within(view, magnified(at(limit, 0.0), view.zoom).x)
  cells = fill.map(outline => outline.cell)
  under_middle = try tiling.cell_under(view, middle)
  expect cells[0] == center and cells.has(under_middle) and Set.of(cells).size == cells.size
  expect fit_together(edit tiling, fill)
  for outline in [fill[0], try fill.last()] {
    expect are_near(points(outline), points(tiling.outline(view, outline.cell)))
  }

  // An edge that's very near the middle can pass it between two points.
  margin = if limit < 0.1 { 0.02 } else { 0.002 }
  for cell in cells[1..] {
    expect cell == under_middle or cell_clearance(edit tiling, plain, cell) <= limit + margin
  }

  beyond = Set.of(cells.flat_map(cell => tiling.neighbors(cell))).difference(Set.of(cells))
  for cell in beyond {
    expect cell_clearance(edit tiling, plain, cell) > limit - 1e-9
  }
}

test "with any offset, a fill's order doesn't depend on what's grown" (
  turns: List<u8>,
  spot: Spot,
) {
  (sides, meeting) = each(shapes)
  var fresh = Tiling(sides, meeting), used = Tiling(sides, meeting)
  _ = used.rings(wander(edit used, origin, turns), 2)
  view = View { segments: 1, offset: spot.within(1.0) }
  expect filled(edit fresh, view, 0.5) == filled(edit used, view, 0.5)
}

test "a fill spreads from its center, even if rounding puts the offset just beyond a corner" {
  var tiling = Tiling(4, 4)
  corner = 0.3 / 2.0.sqrt() + each(-1e-3, -1e-15, 0.0, 1e-15)
  expect filled(edit tiling, View { offset: at(-corner, corner) }, 0.1) == [[], [1], [2], [2, 1]]
}
