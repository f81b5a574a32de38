// A zoom is a lens over the picture. clicks.tests, drags.tests, fills.tests and edge_points.tests
// try their own rules at any zoom.

import tilings { Tiling, View, origin }
import ./helpers/formulas { at, gap }
import ./helpers/inputs { Drags, Zoom, drag_about, shapes, wander }
import ./helpers/pictures {
  are_near, clicked, fit_together, has_moved, points, sample_outlines, shows,
}

test "closer among heptagons" {
  var tiling = Tiling(7, 3)
  view = View { zoom: 2.0 }
  expect shows(edit tiling, view, [], 0.0, 0.0) and shows(edit tiling, view, [0], 0.702402, 0.0)
  expect gap(tiling.outline(view, origin).edges[0][4], at(0.462364, 0.0)) < 1e-6
  expect clicked(edit tiling, view, 0.46, 0.0) == []
  expect clicked(edit tiling, view, 0.47, 0.0) == [0]
  expect shows(edit tiling, View { zoom: 0.5 }, [0], 0.292750, 0.0)
}

test "standing back from squares" {
  var tiling = Tiling(4, 4)
  view = View { zoom: 0.25 }
  expect shows(edit tiling, view, [0, 2, 2, 2], 0.255442, 0.0)
  expect shows(edit tiling, View {}, [0], 0.255442, 0.0)
  expect clicked(edit tiling, view, 0.25, 0.0) == [0, 2, 2, 2]
  expect tiling.outlines_within(view, 0.5).size == 313
}

test "standing back from a cube" {
  var cube = Tiling(4, 3)
  view = View { zoom: 0.5 }
  expect shows(edit cube, view, [0], 0.295167, 0.0) and shows(edit cube, view, [0, 2], 1.0, 0.0)
  expect clicked(edit cube, view, 0.6, 0.0) == [0, 2]
  expect clicked(edit cube, View {}, 0.6, 0.0) == [0]
  expect cube.outlines_within(view, 0.6).size == 6 and cube.outlines_within(View {}, 0.6).size == 5
}

test "each point of an outline moves with its place" (drags: Drags, pick: Zoom) {
  (sides, meeting) = each(shapes)
  var tiling = Tiling(sides, meeting)
  plain = drag_about(edit tiling, View { rotation: 1.0, segments: each(1, 7) }, drags)
  view = View { ..plain, zoom: pick.factor() }
  (before, after) = (sample_outlines(edit tiling, plain), sample_outlines(edit tiling, view))
  expect before.size == after.size and fit_together(edit tiling, after)
  for i, outline in before { expect has_moved(outline, after[i], view.zoom) }

  last = try after.last()
  expect are_near(points(tiling.outline(view, last.cell)), points(last))
}

test "a speck that's within rounding of the rim stays where it is" (pick: Zoom, degrees: u16) {
  var tiling = Tiling(8, 3)
  far = wander(edit tiling, origin, List.filled(100, u8(4)))
  view = View { rotation: F64(degrees).to_radians() }
  zoomed = tiling.outline(View { ..view, zoom: pick.factor() }, far)
  expect are_near(points(zoomed), points(tiling.outline(view, far)))
}
