// The rules that a player would notice, across clicks, drags and fills.

import tilings { Tiling, View, origin }
import ./pictures { are_near, expect_clicks_are_seen, fit_together, points }
import ./places { at, shapes }
import ./walks { Drag, Drags, drag_about, reach }

const middle = at(0.0, 0.0)

// A sphere is checked out to 0.02 from the rim. The others have only small cells out there.
fn checked_radius(tiling: Tiling) -> F64 {
  if tiling.geometry() == :spherical { 0.98 } else { 0.7 }
}

test "what I click is what I see" {
  (sides, meeting) = each(shapes + [(3, 100), (4, 100)])
  var tiling = Tiling(sides, meeting)
  expect_clicks_are_seen(edit tiling, View { rotation: 1.0 }, checked_radius(tiling))
}

test "what I click is what I see, after any drags" (drags: Drags, last: Drag) {
  (sides, meeting) = each(shapes + [(3, 100)])
  var tiling = Tiling(sides, meeting)
  view = drag_about(edit tiling, View {}, drags + [last])
  expect_clicks_are_seen(edit tiling, view, checked_radius(tiling))
}

test "dragging back restores every point of the picture" (drag: Drag) {
  (sides, meeting) = each(shapes + [(3, 100)])
  var tiling = Tiling(sides, meeting)
  (from, to) = (drag.from.within(reach(tiling)), drag.to.within(reach(tiling)))
  view = View { rotation: 1.0, segments: each(1, 8) }
  back = tiling.dragged(tiling.dragged(view, from, to), to, from)
  depth = if tiling.geometry() == :spherical { 9 } else { 1 }
  (before, after) = (tiling.outlines(view, depth), tiling.outlines(back, depth))
  expect are_near(before.flat_map(points), after.flat_map(points))
}

test "a dragged view has plain polygons if it asks for them, away from a sphere's far half" {
  (sides, meeting) = each(shapes)
  var tiling = Tiling(sides, meeting)
  view = tiling.dragged(View { segments: 1 }, at(0.05, 0.02), middle)
  for outline in tiling.outlines(view, if tiling.geometry() == :spherical { 0 } else { 2 }) {
    expect outline.edges.all(line => line.size == 2) and outline.borders[0].size == sides
  }
}

test "a long way among heptagons, the board is as exact as ever" {
  var tiling = Tiling(7, 3), view = View {}
  tiling.set(origin, ())
  for _ in 0..100_000 { view = tiling.dragged(view, at(0.5, 0.0), middle) }
  expect tiling.distance(origin, view.center) > 100_000 and tiling.occupied() == [origin]

  outlines = tiling.outlines_within(view, 0.9)
  expect outlines.size > 80 and fit_together(edit tiling, outlines)
  expect outlines.all(outline => tiling.cell_under(view, outline.middle) == outline.cell)
}
