// A zoom stretches and bends edges, so the points that they have may no longer be enough.

import tilings { Point, Tiling, View }
import ./helpers/formulas { at, distance, gap, magnified }
import ./helpers/inputs { Drag, Drags, Zoom, drag_about, shapes }
import ./helpers/pictures { expect_clicks_are_seen, fit_together, sample_outlines }

// The more cells meet at a corner, the longer their edges.
const all_shapes: List<(Int, Int)> = shapes + [(3, 100), (5, 100)]

// Beyond this, the cells are small or the rim is within 0.02.
fn checked_radius(tiling: Tiling, zoom: F64) -> F64 {
  moved = magnified(at(0.7, 0.0), zoom).x
  match tiling.geometry() {
    :spherical => 0.98
    :flat => moved
    :hyperbolic => max(moved, 0.8)
  }
}

test "what I click is what I see, at any zoom" {
  (sides, meeting) = each(all_shapes)
  var tiling = Tiling(sides, meeting)
  zoom = each(0.25, 0.5, 2.0, 5.0, 10.0)
  expect_clicks_are_seen(edit tiling, View { rotation: 1.0, zoom }, checked_radius(tiling, zoom))
}

test "what I click is what I see, after a zoomed drag" (shape: u8, drag: Drag, pick: Zoom) {
  (sides, meeting) = all_shapes[Int(shape) % all_shapes.size]
  var tiling = Tiling(sides, meeting)
  view = drag_about(edit tiling, View { zoom: pick.factor() }, [drag])
  expect_clicks_are_seen(edit tiling, view, checked_radius(tiling, view.zoom))
}

test "a zoom adds no points to edges that don't need them" {
  (sides, meeting) = each(shapes.filter(shape => shape != (3, 20)))
  var tiling = Tiling(sides, meeting)
  view = View { rotation: 1.0, segments: each(8, 16), zoom: each(0.25, 0.5, 2.0, 10.0) }
  for outline in sample_outlines(edit tiling, view) {
    expect outline.edges.all(line => line.size == view.segments + 1)
  }
}

// Whether a line has all of these points in order, and starts and ends where they do.
fn passes_through(line: [Point], wanted: [Point]) -> Bool {
  var found = 0
  for point in line {
    if found < wanted.size and gap(point, wanted[found]) < 1e-9 { found += 1 }
  }

  found == wanted.size
    and gap(line[0], wanted[0]) < 1e-9
    and gap(line[line.size - 1], wanted[found - 1]) < 1e-9
}

test "a zoomed edge keeps its points, and any new ones are on it" (drags: Drags, pick: Zoom) {
  (sides, meeting) = each(all_shapes)
  var tiling = Tiling(sides, meeting)
  (plain, zoom) = (drag_about(edit tiling, View { rotation: 1.0 }, drags), pick.factor())
  zoomed = sample_outlines(edit tiling, View { ..plain, zoom })
  expect fit_together(edit tiling, zoomed)

  for i, outline in sample_outlines(edit tiling, plain) {
    for edge, line in zoomed[i].edges {
      expect passes_through(line, outline.edges[edge].map(point => magnified(point, zoom)))

      other = tiling.outline(plain, tiling.neighbor(outline.cell, edge)).middle
      for place in line.map(point => magnified(point, 1.0 / zoom)) {
        own = distance(tiling.geometry(), place, outline.middle)
        expect own.is_near(distance(tiling.geometry(), place, other), 1e-4)
      }
    }
  }
}
