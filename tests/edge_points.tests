// Which points an edge gets in a dragged or zoomed view. Both stretch and bend edges, so the points
// that the segments call for may not be enough.

import tilings { Point, Tiling, View }
import ./helpers/formulas { at, distance, gap, magnified, middle }
import ./helpers/inputs { Drags, Zoom, drag_about, shapes, zoom_shapes }
import ./helpers/pictures { fit_together, sample_outlines }

test "a dragged view has plain polygons if it asks for them, away from a sphere's far half" {
  (sides, meeting) = each(shapes)
  var tiling = Tiling(sides, meeting)
  view = tiling.dragged(View { segments: 1 }, at(0.05, 0.02), middle)
  for outline in tiling.outlines(view, if tiling.geometry() == :spherical { 0 } else { 2 }) {
    expect outline.edges.all(line => line.size == 2) and outline.borders[0].size == sides
  }
}

test "each point of a dragged edge is as far from one cell's middle as the other's" (drags: Drags) {
  (sides, meeting) = each(shapes + [(3, 100)])
  var tiling = Tiling(sides, meeting)
  view = drag_about(edit tiling, View { segments: each(1, 8) }, drags)
  for outline in sample_outlines(edit tiling, view) {
    for edge, line in outline.edges {
      other = tiling.outline(view, tiling.neighbor(outline.cell, edge)).middle
      for point in line {
        own = distance(tiling.geometry(), point, outline.middle)
        expect own.is_near(distance(tiling.geometry(), point, other), 1e-4)
      }
    }
  }
}

// Returns how many points each edge of the center has.
fn point_counts(edit tiling: Tiling, view: View) -> List<Int> {
  tiling.outline(view, view.center).edges.map(line => line.size)
}

test "zooming in adds points to long edges" {
  var tiling = Tiling(3, 50)
  expect point_counts(edit tiling, View { zoom: 4.0 }) == [9, 9, 9]
  expect point_counts(edit tiling, View { zoom: 10.0 }) == [11, 11, 11]

  view = tiling.dragged(View {}, at(0.45, 0.7), middle)
  expect tiling.address(view.center) == [0, 2, 2] and point_counts(edit tiling, view) == [9, 9, 9]
  expect point_counts(edit tiling, View { ..view, zoom: 4.0 }) == [10, 9, 9]
  expect point_counts(edit tiling, View { ..view, zoom: 10.0 }) == [14, 9, 11]
}

test "a zoom adds no points to edges that don't need them" {
  (sides, meeting) = each(shapes.filter(shape => shape != (3, 20)))
  var tiling = Tiling(sides, meeting)
  view = View { rotation: 1.0, segments: each(8, 16), zoom: each(0.25, 0.5, 2.0, 10.0) }
  for outline in sample_outlines(edit tiling, view) {
    expect outline.edges.all(line => line.size == view.segments + 1)
  }
}

// Whether a line has all of these points in order, and starts and ends where they do.
fn passes_through(line: [Point], wanted: [Point]) -> Bool {
  var found = 0
  for point in line {
    if found < wanted.size and gap(point, wanted[found]) < 1e-9 { found += 1 }
  }

  found == wanted.size
    and gap(line[0], wanted[0]) < 1e-9
    and gap(line[line.size - 1], wanted[found - 1]) < 1e-9
}

test "a zoomed edge keeps its points, and any new ones are on it" (drags: Drags, pick: Zoom) {
  (sides, meeting) = each(zoom_shapes)
  var tiling = Tiling(sides, meeting)
  (plain, zoom) = (drag_about(edit tiling, View { rotation: 1.0 }, drags), pick.factor())
  zoomed = sample_outlines(edit tiling, View { ..plain, zoom })
  expect fit_together(edit tiling, zoomed)

  for i, outline in sample_outlines(edit tiling, plain) {
    for edge, line in zoomed[i].edges {
      expect passes_through(line, outline.edges[edge].map(point => magnified(point, zoom)))

      other = tiling.outline(plain, tiling.neighbor(outline.cell, edge)).middle
      for place in line.map(point => magnified(point, 1.0 / zoom)) {
        own = distance(tiling.geometry(), place, outline.middle)
        expect own.is_near(distance(tiling.geometry(), place, other), 1e-4)
      }
    }
  }
}
