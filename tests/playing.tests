// The rules that a player would notice, across clicks, drags and fills.

import tilings { Tiling, View, origin }
import ./helpers/formulas { at, distance, middle, polar }
import ./helpers/inputs { Drag, Drags, drag_about, shapes, spot_limit }
import ./helpers/pictures {
  are_near, expect_clicks_are_seen, fit_together, is_on_disk, points, sample_outlines,
}

// A sphere is checked out to 0.02 from the rim. The others have only small cells out there.
fn checked_radius(tiling: Tiling) -> F64 {
  if tiling.geometry() == :spherical { 0.98 } else { 0.7 }
}

test "what I click is what I see" {
  (sides, meeting) = each(shapes + [(3, 100), (4, 100)])
  var tiling = Tiling(sides, meeting)
  expect_clicks_are_seen(edit tiling, View { rotation: 1.0 }, checked_radius(tiling))
}

test "what I click is what I see, after any drags" (drags: Drags, last: Drag) {
  (sides, meeting) = each(shapes + [(3, 100)])
  var tiling = Tiling(sides, meeting)
  view = drag_about(edit tiling, View {}, drags + [last])
  expect_clicks_are_seen(edit tiling, view, checked_radius(tiling))
}

test "dragging back restores every point of the picture" (drag: Drag) {
  (sides, meeting) = each(shapes + [(3, 100)])
  var tiling = Tiling(sides, meeting)
  (from, to) = (drag.from.within(spot_limit(tiling)), drag.to.within(spot_limit(tiling)))
  view = View { rotation: 1.0, segments: each(1, 8) }
  back = tiling.dragged(tiling.dragged(view, from, to), to, from)
  (before, after) = (sample_outlines(edit tiling, view), sample_outlines(edit tiling, back))
  expect are_near(before.flat_map(points), after.flat_map(points))
}

test "a dragged view has plain polygons if it asks for them, away from a sphere's far half" {
  (sides, meeting) = each(shapes)
  var tiling = Tiling(sides, meeting)
  view = tiling.dragged(View { segments: 1 }, at(0.05, 0.02), middle)
  for outline in tiling.outlines(view, if tiling.geometry() == :spherical { 0 } else { 2 }) {
    expect outline.edges.all(line => line.size == 2) and outline.borders[0].size == sides
  }
}

test "a long way among heptagons, the board is as exact as ever" {
  var tiling = Tiling(7, 3), view = View {}
  tiling.set(origin, ())
  for _ in 0..100_000 { view = tiling.dragged(view, at(0.5, 0.0), middle) }
  expect tiling.distance(origin, view.center) > 100_000 and tiling.occupied() == [origin]

  outlines = tiling.outlines_within(view, 0.9)
  expect outlines.size > 80 and fit_together(edit tiling, outlines)
  expect outlines.all(outline => tiling.cell_under(view, outline.middle) == outline.cell)
}

test "each point of a dragged edge is as far from one cell's middle as the other's" (drags: Drags) {
  (sides, meeting) = each(shapes + [(3, 100)])
  var tiling = Tiling(sides, meeting)
  view = drag_about(edit tiling, View { segments: each(1, 8) }, drags)
  for outline in sample_outlines(edit tiling, view) {
    for edge, line in outline.edges {
      other = tiling.outline(view, tiling.neighbor(outline.cell, edge)).middle
      for point in line {
        own = distance(tiling.geometry(), point, outline.middle)
        expect own.is_near(distance(tiling.geometry(), point, other), 1e-4)
      }
    }
  }
}

test "extreme numbers can be dragged, clicked and filled" {
  (sides, meeting) = each((3, Int.max_value()), (3, 1_000_000), (1000, 3), (100, Int.max_value()))
  var tiling = Tiling(sides, meeting)
  var view = View { rotation: each(0.0, F64.max_value()), zoom: each(1.0, 0.25, 10.0) }
  for step in 0..20 {
    (from, to) = (polar(0.9, F64(step)), polar(0.5, 2.0 * F64(step)))
    held = tiling.cell_under(view, from)
    view = tiling.dragged(view, from, to)
    expect tiling.cell_under(view, to) == held
    expect tiling.outlines_within(view, 0.5).all(is_on_disk)
  }
}
