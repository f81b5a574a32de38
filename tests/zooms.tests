import tilings { Cell, Point, Tiling, View, origin }
import ./helpers/formulas { at, distance, gap, magnified, middle, polar, radius }
import ./helpers/inputs {
  Drag, Drags, Spot, Zoom, drag_about, off_board, shapes, spot_limit, wander,
}
import ./helpers/pictures {
  are_near, clicked, fit_together, has_moved, middle_of, points, sample_outlines, shows,
}

test "closer among heptagons" {
  var tiling = Tiling(7, 3)
  view = View { zoom: 2.0 }
  expect shows(edit tiling, view, [], 0.0, 0.0) and shows(edit tiling, view, [0], 0.702402, 0.0)
  expect gap(tiling.outline(view, origin).edges[0][4], at(0.462364, 0.0)) < 1e-6
  expect clicked(edit tiling, view, 0.46, 0.0) == []
  expect clicked(edit tiling, view, 0.47, 0.0) == [0]
  expect shows(edit tiling, View { zoom: 0.5 }, [0], 0.292750, 0.0)
}

test "a zoomed drag among heptagons, and then a new zoom or a pan" {
  var tiling = Tiling(7, 3)
  start = View { zoom: 2.0 }
  view = tiling.dragged(start, at(0.5, 0.2), at(-0.3, 0.4))
  expect tiling.address(view.center) == [0] and view.zoom == 2.0
  expect shows(edit tiling, view, [], -0.647679, 0.285498)
  expect clicked(edit tiling, start, 0.5, 0.2) == [0]
  expect clicked(edit tiling, view, -0.3, 0.4) == [0]
  expect shows(edit tiling, View { ..view, zoom: 1.0 }, [], -0.460942, 0.203184)

  panned = tiling.panned(view, 3)
  expect tiling.address(panned.center) == [0, 3] and panned.zoom == 2.0
  expect shows(edit tiling, panned, [], -0.747021, 0.487200)
}

test "standing back from squares" {
  var tiling = Tiling(4, 4)
  view = View { zoom: 0.25 }
  expect shows(edit tiling, view, [0, 2, 2, 2], 0.255442, 0.0)
  expect shows(edit tiling, View {}, [0], 0.255442, 0.0)
  expect clicked(edit tiling, view, 0.25, 0.0) == [0, 2, 2, 2]
  expect tiling.outlines_within(view, 0.5).size == 313
}

test "standing back from a cube" {
  var cube = Tiling(4, 3)
  view = View { zoom: 0.5 }
  expect shows(edit cube, view, [0], 0.295167, 0.0) and shows(edit cube, view, [0, 2], 1.0, 0.0)
  expect clicked(edit cube, view, 0.6, 0.0) == [0, 2]
  expect clicked(edit cube, View {}, 0.6, 0.0) == [0]
  expect cube.outlines_within(view, 0.6).size == 6 and cube.outlines_within(View {}, 0.6).size == 5
}

test "the board ends at 0.995 in the zoomed picture" {
  var tiling = Tiling(each(4, 6, 7), 3)
  view = View { zoom: each(0.5, 2.0, 10.0) }
  for point in off_board {
    expect tiling.cell_under(view, point) is none
    expect tiling.dragged(view, point, at(0.1, 0.0)) == view
    expect tiling.dragged(view, at(0.1, 0.0), point) == view
  }

  expect tiling.size() == 1
  for point in [at(0.994, 0.0), at(0.995, 0.0)] {
    expect tiling.cell_under(view, point) is not none
    after = tiling.dragged(view, point, middle)

    // A drag in the plane only reaches this far when it's zoomed well in.
    if tiling.geometry() == :flat and view.zoom < 10.0 {
      expect after == view
    } else {
      expect after.center == tiling.cell_under(view, point)
    }
  }
}

test "each point of an outline moves with its place" (drags: Drags, pick: Zoom) {
  (sides, meeting) = each(shapes)
  var tiling = Tiling(sides, meeting)
  plain = drag_about(edit tiling, View { rotation: 1.0, segments: each(1, 7) }, drags)
  view = View { ..plain, zoom: pick.factor() }
  (before, after) = (sample_outlines(edit tiling, plain), sample_outlines(edit tiling, view))
  expect before.size == after.size and fit_together(edit tiling, after)
  for i, outline in before { expect has_moved(outline, after[i], view.zoom) }

  last = try after.last()
  expect are_near(points(tiling.outline(view, last.cell)), points(last))
}

test "a speck that's within rounding of the rim stays where it is" (pick: Zoom, degrees: u16) {
  var tiling = Tiling(8, 3)
  far = wander(edit tiling, origin, List.filled(100, u8(4)))
  view = View { rotation: F64(degrees).to_radians() }
  zoomed = tiling.outline(View { ..view, zoom: pick.factor() }, far)
  expect are_near(points(zoomed), points(tiling.outline(view, far)))
}

test "a click on a place gives the same cell at any zoom" (drags: Drags, spot: Spot, pick: Zoom) {
  (sides, meeting) = each(shapes)
  var tiling = Tiling(sides, meeting)
  plain = drag_about(edit tiling, View { rotation: 1.0, segments: 1 }, drags)
  zoom = pick.factor()
  point = spot.within(spot_limit(tiling, zoom))
  cell = try tiling.cell_under(View { ..plain, zoom }, point)

  // On an edge, two middles are equally near, and either cell will do.
  away = distances(edit tiling, plain, cell, magnified(point, 1.0 / zoom))
  expect away.all(other => away[0] <= other + 1e-7)
}

// Returns the true distances from the place that's drawn at a point to the middles of a cell and of
// its neighbors. No other place has the same ones.
fn distances(edit tiling: Tiling, view: View, cell: Cell, point: Point) -> List<F64> {
  undo = 1.0 / view.zoom
  ([cell] + tiling.neighbors(cell)).map(other => {
    drawn = middle_of(edit tiling, view, other)
    distance(tiling.geometry(), magnified(point, undo), magnified(drawn, undo))
  })
}

test "at any zoom, a drag leaves its place under the pointer" (
  drags: Drags,
  last: Drag,
  pick: Zoom,
) {
  (sides, meeting) = each(shapes)
  var tiling = Tiling(sides, meeting)
  zoom = pick.factor()
  (from, to) =
    (last.from.within(spot_limit(tiling, zoom)), last.to.within(spot_limit(tiling, zoom)))
  before = drag_about(edit tiling, View { rotation: 1.0, segments: 1, zoom }, drags)
  after = tiling.dragged(before, from, to)
  expect after.zoom == zoom

  held = try tiling.cell_under(before, from)
  were = distances(edit tiling, before, held, from)
  for i, now in distances(edit tiling, after, held, to) { expect now.is_near(were[i], 1e-7) }
}

fn expect_drag_is_undone(edit tiling: Tiling, zoom: F64, from: Point, to: Point) {
  view = View { rotation: 1.0, zoom }
  back = tiling.dragged(tiling.dragged(view, from, to), to, from)
  before = sample_outlines(edit tiling, view).flat_map(points)
  after = sample_outlines(edit tiling, back).flat_map(points)
  expect before.size == after.size

  // The further a drag goes, the more it magnifies the rounding of the view that it returns.
  is_long = [from, to].any(point => radius(magnified(point, 1.0 / zoom)) > 0.95)
  rounding = if is_long and tiling.geometry() != :spherical { 1e-6 } else { 1e-9 }
  for i, point in before { expect gap(point, after[i]) < rounding }
}

test "at any zoom, dragging back restores every point of the picture" (drag: Drag, pick: Zoom) {
  (sides, meeting) = each(shapes + [(3, 100)])
  var tiling = Tiling(sides, meeting)
  limit = spot_limit(tiling, pick.factor())
  expect_drag_is_undone(edit tiling, pick.factor(), drag.from.within(limit), drag.to.within(limit))
}

test "a drag from rim to rim keeps hold of its cell and can be undone, at both limits of the zoom" {
  (sides, meeting) = each((4, 3), (3, 5), (7, 3), (8, 8), (20, 3), (3, 100))
  var tiling = Tiling(sides, meeting)
  view = View { zoom: each(0.25, 10.0) }
  for step in 2..22 {
    (from, to) = (polar(0.9949, F64(step)), polar(0.9949, F64(step) + 3.0))
    held = tiling.cell_under(view, from)
    expect tiling.cell_under(tiling.dragged(view, from, to), to) == held
    expect_drag_is_undone(edit tiling, view.zoom, from, to)
  }
}
