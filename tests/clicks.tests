// Which cell a click gives, and that it's the one that's drawn there.

import tilings { Point, Side, Tiling, View, origin }
import ./helpers/formulas { at, distance, magnified, radius }
import ./helpers/inputs {
  Drag, Drags, Spot, Zoom, drag_about, off_board, shapes, spot_limit, wander, zoom_shapes,
}
import ./helpers/pictures { clicked, distances, expect_clicks_are_seen }

test "a click among heptagons goes by the true edges, whatever the segments" {
  cases: List<(F64, F64, List<Int>)> = [
    (0.0, 0.0, []),
    (0.26, 0.0, []),
    (0.27, 0.0, [0]),
    (-0.6, 0.7, [3, 2, 4]),
  ]

  (x, y, address) = each(cases)
  var tiling = Tiling(7, 3)
  expect clicked(edit tiling, View { segments: each(8, 1) }, x, y) == address
}

test "a click off the board gives no cell and grows nothing" {
  var tiling = Tiling(each(4, 6, 7), 3)
  expect tiling.cell_under(View {}, each(off_board)) is none and tiling.size() == 1
  expect tiling.cell_under(View {}, at(0.0, -0.995)) is not none
}

// A cell is just the places that are no nearer to any of its neighbors' middles than to its own.
fn clicks_nearest_middle(edit tiling: Tiling, view: View, point: Point) -> Bool {
  cell = tiling.cell_under(view, point) else return false
  away = ([cell] + tiling.neighbors(cell)).map(other => {
    distance(tiling.geometry(), point, tiling.outline(view, other).middle)
  })

  away.all(other => away[0] <= other + 1e-7)
}

test "a click gives the cell whose middle is nearest" (turns: List<u8>, drags: Drags, spot: Spot) {
  (sides, meeting) = each(shapes)
  var tiling = Tiling(sides, meeting)
  start = View { center: wander(edit tiling, origin, turns), rotation: 1.0, segments: 1 }
  point = spot.within(spot_limit(tiling))
  expect clicks_nearest_middle(edit tiling, start, point)
  expect clicks_nearest_middle(edit tiling, drag_about(edit tiling, start, drags), point)
}

test "a click on an edge or at a corner gives a cell that touches it" {
  (sides, meeting) = each(shapes)
  var tiling = Tiling(sides, meeting)
  view = View { rotation: each(0.0, 1.0), segments: 2 }
  for outline in tiling.outlines(view, 1) {
    for edge, line in outline.edges {
      if line.any(point => radius(point) > 0.995) { continue }

      var side = Side { cell: outline.cell, edge }
      expect [side.cell, tiling.cross(side).cell].has(try tiling.cell_under(view, line[1]))

      at_corner = List.filled_by(meeting, _ => {
        side = tiling.cross(tiling.turned(side, 1))
        side.cell
      })

      expect at_corner.has(try tiling.cell_under(view, line[2]))
    }
  }
}

test "a click on a place gives the same cell at any zoom" (drags: Drags, spot: Spot, pick: Zoom) {
  (sides, meeting) = each(shapes)
  var tiling = Tiling(sides, meeting)
  plain = drag_about(edit tiling, View { rotation: 1.0, segments: 1 }, drags)
  zoom = pick.factor()
  point = spot.within(spot_limit(tiling, zoom))
  cell = try tiling.cell_under(View { ..plain, zoom }, point)

  // On an edge, two middles are equally near, and either cell will do.
  away = distances(edit tiling, plain, cell, magnified(point, 1.0 / zoom))
  expect away.all(other => away[0] <= other + 1e-7)
}

// A sphere is checked out to 0.02 from the rim. The others have only small cells out there.
fn checked_radius(tiling: Tiling) -> F64 {
  if tiling.geometry() == :spherical { 0.98 } else { 0.7 }
}

test "what I click is what I see" {
  (sides, meeting) = each(shapes + [(3, 100), (4, 100)])
  var tiling = Tiling(sides, meeting)
  expect_clicks_are_seen(edit tiling, View { rotation: 1.0 }, checked_radius(tiling))
}

test "what I click is what I see, after any drags" (drags: Drags, last: Drag) {
  (sides, meeting) = each(shapes + [(3, 100)])
  var tiling = Tiling(sides, meeting)
  view = drag_about(edit tiling, View {}, drags + [last])
  expect_clicks_are_seen(edit tiling, view, checked_radius(tiling))
}

// Beyond this, the cells are small or the rim is within 0.02.
fn zoomed_checked_radius(tiling: Tiling, zoom: F64) -> F64 {
  moved = magnified(at(0.7, 0.0), zoom).x
  match tiling.geometry() {
    :spherical => 0.98
    :flat => moved
    :hyperbolic => max(moved, 0.8)
  }
}

test "what I click is what I see, at any zoom" {
  (sides, meeting) = each(zoom_shapes)
  var tiling = Tiling(sides, meeting)
  zoom = each(0.25, 0.5, 2.0, 5.0, 10.0)
  expect_clicks_are_seen(
    edit tiling,
    View { rotation: 1.0, zoom },
    zoomed_checked_radius(tiling, zoom),
  )
}

test "what I click is what I see, after a zoomed drag" (shape: u8, drag: Drag, pick: Zoom) {
  (sides, meeting) = zoom_shapes[Int(shape) % zoom_shapes.size]
  var tiling = Tiling(sides, meeting)
  view = drag_about(edit tiling, View { zoom: pick.factor() }, [drag])
  expect_clicks_are_seen(edit tiling, view, zoomed_checked_radius(tiling, view.zoom))
}
