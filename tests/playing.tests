// The rules that a player would notice, across clicks, drags and fills.

import tilings { Tiling, View }
import ./helpers/formulas { at, distance, middle }
import ./helpers/inputs { Drag, Drags, drag_about, shapes }
import ./helpers/pictures { expect_clicks_are_seen, sample_outlines }

// A sphere is checked out to 0.02 from the rim. The others have only small cells out there.
fn checked_radius(tiling: Tiling) -> F64 {
  if tiling.geometry() == :spherical { 0.98 } else { 0.7 }
}

test "what I click is what I see" {
  (sides, meeting) = each(shapes + [(3, 100), (4, 100)])
  var tiling = Tiling(sides, meeting)
  expect_clicks_are_seen(edit tiling, View { rotation: 1.0 }, checked_radius(tiling))
}

test "what I click is what I see, after any drags" (drags: Drags, last: Drag) {
  (sides, meeting) = each(shapes + [(3, 100)])
  var tiling = Tiling(sides, meeting)
  view = drag_about(edit tiling, View {}, drags + [last])
  expect_clicks_are_seen(edit tiling, view, checked_radius(tiling))
}

test "a dragged view has plain polygons if it asks for them, away from a sphere's far half" {
  (sides, meeting) = each(shapes)
  var tiling = Tiling(sides, meeting)
  view = tiling.dragged(View { segments: 1 }, at(0.05, 0.02), middle)
  for outline in tiling.outlines(view, if tiling.geometry() == :spherical { 0 } else { 2 }) {
    expect outline.edges.all(line => line.size == 2) and outline.borders[0].size == sides
  }
}

test "each point of a dragged edge is as far from one cell's middle as the other's" (drags: Drags) {
  (sides, meeting) = each(shapes + [(3, 100)])
  var tiling = Tiling(sides, meeting)
  view = drag_about(edit tiling, View { segments: each(1, 8) }, drags)
  for outline in sample_outlines(edit tiling, view) {
    for edge, line in outline.edges {
      other = tiling.outline(view, tiling.neighbor(outline.cell, edge)).middle
      for point in line {
        own = distance(tiling.geometry(), point, outline.middle)
        expect own.is_near(distance(tiling.geometry(), point, other), 1e-4)
      }
    }
  }
}
