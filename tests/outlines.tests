// Where outlines are drawn, and how they fit together, with no drag or zoom.

import math { pi }
import tilings { Outline, Point, Side, Tiling, View, origin }
import ./helpers/formulas { gap, radius }
import ./helpers/inputs { wander }
import ./helpers/pictures {
  along_edges, any_cross, are_near, fit_together, is_on_disk, is_on_rim, lines, points,
  sample_outlines,
}

// This is positive for a shape that lies on the left of its borders.
fn area(outline: Outline) -> F64 {
  var twice = 0.0
  for border in outline.borders {
    for i, a in border {
      b = border[(i + 1) % border.size]
      twice += a.x * b.y - a.y * b.x
    }
  }

  twice / 2.0
}

test "outlines lie on the disk, and meet their neighbors' along each edge" (turns: List<u8>) {
  var tiling = Tiling(each(3..=7), each(3..=7))
  view = View { center: wander(edit tiling, origin, turns), rotation: 1.0, segments: 3 }
  outlines = tiling.outlines(view, 3)
  expect outlines.map(drawn => drawn.cell) == tiling.rings(view.center, 3).flat_map(ring => ring)
  expect fit_together(edit tiling, outlines)
}

test "the center is in the middle, with its edges counterclockwise from the view's rotation" {
  var squares = Tiling(4, each(3..=5))
  center = wander(edit squares, origin, [1, 2, 3])
  [outline] =
    squares.outlines(View { center, rotation: pi / 2.0, segments: 2 }, 0) else panic("one")
  expect radius(outline.middle) == 0.0

  r = radius(outline.edges[0][1])
  expected = [(0.0, r), (-r, 0.0), (0.0, -r), (r, 0.0)].map(((x, y)) => Point { x, y })
  expect r > 0.1 and are_near(outline.edges.map(line => line[1]), expected)
}

test "a sphere's outlines cover the disk just once" (turns: List<u8>) {
  (sides, meeting) = each((3, 3), (4, 3), (3, 4), (5, 3), (3, 5))
  var tiling = Tiling(sides, meeting)
  view = View { center: wander(edit tiling, origin, turns), segments: 64 }
  outlines = tiling.outlines(view, 99)
  expect outlines.all(outline => is_on_disk(outline) and area(outline) > 0.05)
  expect math.sum(outlines.map(area)).is_near(pi, 0.001)
}

test "a border goes through each point of the edges, which join end to end" (turns: List<u8>) {
  (sides, segments) = (each(3, 4, 5, 6, 7, 12), each(1, 2, 5))
  var tiling = Tiling(sides, each(3..=7))
  view = View { center: wander(edit tiling, origin, turns), segments }
  for outline in tiling.outlines(view, 2) {
    expect outline.edges.size == sides and outline.edges.all(line => line.size == segments + 1)

    // far_side.tests covers the cells that reach the rim.
    if points(outline).any(is_on_rim) { continue }
    expect outline.borders == [along_edges(outline)]
    for edge, line in outline.edges {
      expect gap(line[segments], outline.edges[(edge + 1) % sides][0]) < 1e-9
    }
  }
}

fn has_crossing(borders: [List<Point>]) -> Bool { any_cross(borders.flat_map(lines)) }

test "borders don't cross, however coarse or turned the picture" (turns: List<u8>, degrees: u16) {
  (sides, meeting, segments) = (each(3..=6), each(3..=6), each(1..=3))
  var tiling = Tiling(sides, meeting)
  rotation = F64(degrees).to_radians()
  view = View { center: wander(edit tiling, origin, turns.first_items(8)), rotation, segments }
  outlines = sample_outlines(edit tiling, view)
  expect not outlines.any(outline => has_crossing(outline.borders))

  // Straight lines between an icosahedron's corners cross wherever the rim is. See NOTES.md.
  expect has_crossing(outlines.flat_map(outline => outline.borders))
    == ((sides, meeting, segments) == (3, 5, 1))
}

test "one cell's outline is the same as it is among the others" (turns: List<u8>) {
  var tiling = Tiling(each(3..=6), each(3..=6))
  view = View { center: wander(edit tiling, origin, turns), rotation: -2.0, segments: 2 }
  for among in tiling.outlines(view, 3) {
    expect are_near(points(tiling.outline(view, among.cell)), points(among))
  }
}

test "far from the origin, the picture is as sharp, and the origin is a speck on the rim" {
  var tiling = Tiling(8, 3)
  center = wander(edit tiling, origin, List.filled(5000, u8(4)))
  far = tiling.outlines(View { center }, 2)
  near = tiling.outlines(View {}, 2)
  expect are_near(far.map(drawn => drawn.middle), near.map(drawn => drawn.middle))

  // The edges are the same, but each cell's numbering starts from the one that faces the origin.
  for i, outline in far {
    expect outline.edges.all(line => near[i].edges.any(other => are_near(line, other)))
  }

  speck = tiling.outline(View { center }, origin)
  expect points(speck).all(point => gap(point, Point { x: 1.0, y: 0.0 }) < 1e-9)
}

test "far from the view's center, neighbors' outlines still meet" (a: List<u8>, b: List<u8>) {
  (sides, meeting) = each((4, 4), (6, 3), (3, 6), (7, 3), (3, 7), (5, 4), (3, 5))
  var tiling = Tiling(sides, meeting)
  view = View { center: wander(edit tiling, origin, a), rotation: 2.0, segments: 2 }
  cell = wander(edit tiling, origin, b)
  outline = tiling.outline(view, cell)
  expect outline.cell == cell and is_on_disk(outline)
  for edge, line in outline.edges {
    twin = tiling.cross(Side { cell, edge })
    expect are_near(line, tiling.outline(view, twin.cell).edges[twin.edge].reversed())
  }
}

test "extreme numbers still give points on the disk" {
  (sides, meeting) = each((3, Int.max_value()), (3, 1_000_000), (100, 3), (100, Int.max_value()))
  var tiling = Tiling(sides, meeting)
  view = View { rotation: each(0.0, F64.max_value()), segments: 1 }
  expect tiling.outlines(view, 1).all(is_on_disk)
  expect is_on_disk(tiling.outline(view, wander(edit tiling, origin, List.filled(1000, u8(1)))))
}
