import tilings { Outline, Point, Tiling, View, origin }
import ./pictures { are_near, fit_together, points }
import ./places { Zoom, at, gap, magnified, shapes }
import ./walks { Drags, drag_about, wander }

// The ticket's coordinates are rounded to six places.
fn shows(edit tiling: Tiling, view: View, address: [Int], x: F64, y: F64) -> Bool {
  cell = tiling.cell_at(address) else return false
  gap(tiling.outline(view, cell).middle, at(x, y)) < 1e-6
}

test "closer among heptagons" {
  var tiling = Tiling(7, 3)
  view = View { zoom: 2.0 }
  expect shows(edit tiling, view, [], 0.0, 0.0) and shows(edit tiling, view, [0], 0.702402, 0.0)
  expect gap(tiling.outline(view, origin).edges[0][4], at(0.462364, 0.0)) < 1e-6
  expect shows(edit tiling, View { zoom: 0.5 }, [0], 0.292750, 0.0)
}

test "standing back from squares" {
  var tiling = Tiling(4, 4)
  view = View { zoom: 0.25 }
  expect shows(edit tiling, view, [0, 2, 2, 2], 0.255442, 0.0)
  expect shows(edit tiling, View {}, [0], 0.255442, 0.0)
}

test "standing back from a cube" {
  var cube = Tiling(4, 3)
  view = View { zoom: 0.5 }
  expect shows(edit cube, view, [0], 0.295167, 0.0) and shows(edit cube, view, [0, 2], 1.0, 0.0)
}

fn has_moved(plain: Outline, zoomed: Outline, zoom: F64) -> Bool {
  plain.cell == zoomed.cell
    and are_near(points(plain).map(point => magnified(point, zoom)), points(zoomed))
}

test "each point of an outline moves with its place" (drags: Drags, pick: Zoom) {
  (sides, meeting) = each(shapes)
  var tiling = Tiling(sides, meeting)
  plain = drag_about(edit tiling, View { rotation: 1.0, segments: each(1, 8) }, drags)
  view = View { ..plain, zoom: pick.factor() }
  depth = if tiling.geometry() == :spherical { 9 } else { 1 }
  (before, after) = (tiling.outlines(plain, depth), tiling.outlines(view, depth))
  expect before.size == after.size and fit_together(edit tiling, after)
  for i, outline in before { expect has_moved(outline, after[i], view.zoom) }

  last = try after.last()
  expect are_near(points(tiling.outline(view, last.cell)), points(last))
}

test "a speck that's within rounding of the rim stays where it is" (pick: Zoom, degrees: u16) {
  var tiling = Tiling(8, 3)
  far = wander(edit tiling, origin, List.filled(100, u8(4)))
  view = View { rotation: F64(degrees).to_radians() }
  zoomed = tiling.outline(View { ..view, zoom: pick.factor() }, far)
  expect are_near(points(zoomed), points(tiling.outline(view, far)))
}
