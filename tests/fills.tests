import tilings { InvalidRadius, Tiling, View, origin }
import ./helpers/formulas { at, middle }
import ./helpers/inputs { Drags, drag_about, shapes, wander }
import ./helpers/pictures { are_near, cell_clearance, fit_together, points }

const radii: List<F64> = [0.0, 0.5, 0.9, 0.99]

test "fills of heptagons, before and after a drag" {
  var tiling = Tiling(7, 3)
  expect radii.map(limit => tiling.outlines_within(View {}, limit).size) == [1, 8, 85, 1079]

  view = tiling.dragged(View {}, at(0.5, 0.2), at(-0.3, 0.4))
  fills = radii.map(limit => tiling.outlines_within(view, limit))
  expect fills.map(fill => fill.size) == [1, 8, 91, 1077]
  expect fills.all(fill => tiling.address(fill[0].cell) == [0, 4])
}

test "a fill of octagons grows just the cells that it draws" {
  var tiling = Tiling(8, 8)
  expect tiling.outlines_within(View {}, 0.99).size == 393 and tiling.size() == 393
}

test "a radius that isn't on the disk fails, and grows nothing" {
  var tiling = Tiling(each(4, 6, 7), 3)
  limit = each(1.0, -0.1, F64.nan(), F64.infinity(), -F64.smallest_normal())
  expect tiling.outlines_within(View {}, limit) fails InvalidRadius { .. }
  expect tiling.size() == 1
}

test "a cell that just touches the circle is in the fill" {
  var cube = Tiling(4, 3)
  view = View { rotation: each(0.0, 1.0, 2.0) }
  expect [0.2499, 0.25].map(limit => cube.outlines_within(view, limit).size) == [1, 5]
  expect cube.outlines_within(cube.dragged(View {}, at(0.25, 0.0), middle), 0.0).size == 2
}

test "the largest radius takes in all of a sphere, even with the far point on a corner" {
  var tiling = Tiling(3, 3)
  expect tiling.outlines_within(View {}, 1.0.nextafter(0.0)).size == 4
}

test "a fill has just the cells that come within its radius, each once" (drags: Drags, size: u8) {
  (sides, meeting) = each(shapes)
  var tiling = Tiling(sides, meeting)
  view = drag_about(edit tiling, View { rotation: 1.0 }, drags)
  limit = 0.8 * F64(size) / 255.0
  fill = tiling.outlines_within(view, limit)
  cells = fill.map(outline => outline.cell)
  expect cells[0] == view.center and Set.of(cells).size == cells.size
  expect fit_together(edit tiling, fill)
  expect are_near(points(try fill.last()), points(tiling.outline(view, try cells.last())))

  // An edge that's very near the middle can pass it between two points.
  margin = if limit < 0.1 { 0.02 } else { 0.002 }
  for cell in cells[1..] {
    expect cell_clearance(edit tiling, view, cell) <= limit + margin
  }

  beyond = Set.of(cells.flat_map(cell => tiling.neighbors(cell))).difference(Set.of(cells))
  for cell in beyond {
    expect cell_clearance(edit tiling, view, cell) > limit - 1e-9
  }
}

fn fill_addresses(edit tiling: Tiling, drags: Drags) -> List<List<Int>> {
  fill = tiling.outlines_within(drag_about(edit tiling, View { segments: 1 }, drags), 0.8)
  fill.map(outline => tiling.address(outline.cell))
}

test "the order of a fill doesn't depend on what's been grown" (turns: List<u8>, drags: Drags) {
  (sides, meeting) = each(shapes)
  var fresh = Tiling(sides, meeting), used = Tiling(sides, meeting)
  _ = used.rings(wander(edit used, origin, turns), 2)
  expect fill_addresses(edit fresh, drags) == fill_addresses(edit used, drags)
}
