// Fills in views whose offset wasn't set by a drag in this shape, and so can be anywhere.

import tilings { Tiling, View, origin }
import ./places { at, gap }

// Whether a fill gives the origin, and then the cells at these addresses in some order.
fn fills(edit tiling: Tiling, view: View, limit: F64, others: List<List<Int>>) -> Bool {
  found = tiling.outlines_within(view, limit).map(outline => tiling.address(outline.cell))
  found[0].is_empty() and found[1..].sorted() == others.sorted()
}

test "a fill has the cells in reach of a view from another shape" {
  var octagons = Tiling(8, 8), tiling = Tiling(7, 3)
  view = octagons.dragged(View {}, at(0.6, 0.0), at(0.0, 0.0))
  expect fills(edit tiling, view, 0.3, [[0], [0, 2], [0, 3], [0, 4], [1, 2]])
  expect fills(edit tiling, view, 0.0, [[0]])
  expect tiling.outlines_within(view, 0.6).size == 17
  expect fills(edit tiling, View { ..view, zoom: 2.0 }, 0.3, [[0], [0, 3], [0, 4]])

  fill = tiling.outlines_within(view, 0.0)
  expect gap(fill[0].middle, at(-0.6, 0.0)) < 1e-6
  expect gap(fill[1].middle, at(-0.146804, 0.0)) < 1e-6
}

test "a fill has the cells in reach of an offset that's set by hand" {
  var squares = Tiling(4, 4), sphere = Tiling(3, 5), heptagons = Tiling(7, 3)
  view = View { offset: at(0.6, 0.0) }
  expect fills(edit squares, view, 0.1, [[0], [0, 2]])
  expect fills(edit sphere, view, 0.1, [[0], [0, 1], [0, 2], [0, 1, 2], [0, 2, 1]])

  far = View { offset: at(0.9, 0.3) }
  expect fills(edit heptagons, far, 0.0, [[1, 2, 3, 4]])
  for (limit, count) in [(0.5, 11), (0.9, 95)] {
    fill = heptagons.outlines_within(far, limit)
    expect fill.size == count and fill[0].cell == origin
  }
}

test "a fill has the thin cells that are deep in a corner" {
  var tiling = Tiling(3, Int.max_value())
  view = View { offset: at(-0.999999, 0.0), segments: 1 }
  cells = tiling.outlines_within(view, 1e-5).map(outline => outline.cell)
  for step in -9..=9 {
    expect cells.has(try tiling.cell_under(view, at(0.0, 1e-6 * F64(step))))
  }
}
