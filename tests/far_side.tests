// The cells around a sphere's far point, which is spread over the whole rim.

import math { pi }
import tilings { Point, Tiling, View, origin }
import ./helpers/formulas { at, gap, middle, polar, radius }
import ./helpers/inputs { Drag, Drags, drag_about, wander }
import ./helpers/pictures {
  along_edges, any_cross, expect_clicks_are_seen, fit_together, is_on_rim, is_only_in, leftness,
  lines, points, winding,
}

const spheres: List<(Int, Int)> = [(3, 3), (4, 3), (3, 4), (5, 3), (3, 5)]

test "the far cell of a sphere is the band between its edges and the rim" (turns: List<u8>) {
  (sides, meeting) = each((4, 3), (3, 4), (5, 3), (3, 5))
  var tiling = Tiling(sides, meeting)
  view = View { center: wander(edit tiling, origin, turns), rotation: 1.0, segments: 3 }
  outlines = tiling.outlines(view, 99)
  expect outlines.count(outline => points(outline).any(is_on_rim)) == 1

  far = try outlines.last()
  expect far.middle == Point { x: 1.0, y: 0.0 } and far.borders.size == 2
  expect far.borders[0] == along_edges(far) and far.borders[1].all(is_on_rim)
}

test "the far cell's rim goes around its edges, even in a coarse picture that's turned" {
  (meeting, segments) = each((4, 1), (5, 1), (5, 2))
  var tiling = Tiling(3, meeting)
  far = try tiling.outlines(View { rotation: 0.5, segments }, 99).last()
  for (a, b) in lines(far.borders[1]) {
    expect far.borders[0].all(point => leftness(a, b, point) > 0.0)
  }
}

test "three cells of a tetrahedron each border a third of the rim" (turns: List<u8>) {
  var tiling = Tiling(3, 3)
  view = View { center: wander(edit tiling, origin, turns), rotation: 1.0, segments: 4 }
  for outline in tiling.outlines(view, 1)[1..] {
    [border] = outline.borders else panic("only a far cell has two borders")
    expect border.filter(point => not is_on_rim(point))
      == along_edges(outline).filter(point => not is_on_rim(point))

    // Four segments make a third of the rim, so each is the chord of a twelfth.
    rim = border.filter(is_on_rim)
    chords = List.filled_by(rim.size, i => gap(rim[i], rim[(i + 1) % rim.size]))
    expect rim.size == 5
      and chords.count(chord => chord.is_near(2.0 * (pi / 12.0).sin(), 1e-9)) == 4
  }
}

test "however finely a tetrahedron is drawn, only its far corner is on the rim" {
  var tiling = Tiling(3, 3)
  for outline in tiling.outlines(View { segments: 5000 }, 1)[1..] {
    expect outline.edges.sum(line => line.count(is_on_rim)) == 2
  }
}

test "a far cell's rim keeps its points and goes around its edges, however near a zoom takes them" {
  (sides, meeting) = each(spheres[1..])
  var sphere = Tiling(sides, meeting)
  plain = View { rotation: each(0.0, 0.5), segments: each(1..=9) }
  far = try sphere.outlines(View { ..plain, zoom: each(0.25, 2.0, 5.0, 10.0) }, 9).last()
  for (a, b) in lines(far.borders[1]) {
    expect far.borders[0].all(point => leftness(a, b, point) > 0.0)
  }

  rim = sphere.outline(plain, far.cell).borders[1]
  expect rim.all(was => far.borders[1].any(point => gap(point, was) < 1e-9))
  if plain.segments >= 8 { expect far.borders[1].size == rim.size }
}

test "a coarse far cell's rim gets more points when it's zoomed well in" {
  var octahedron = Tiling(3, 4)
  (zoom, counts) = each((2.0, [9, 9]), (10.0, [9, 18]))
  far = try octahedron.outlines(View { segments: 3, zoom }, 9).last()
  expect far.borders.map(border => border.size) == counts
}

// A drag can put the far point anywhere.

test "a drag adds points to a far cell's edges, and its rim gets as many" {
  var cube = Tiling(4, 3)
  view = cube.dragged(View {}, at(0.2, 0.1), middle)
  far = cube.outline(view, try cube.cell_at([0, 2]))
  expect far.edges.map(line => line.size) == [9, 11, 17, 9]
  expect far.borders.map(border => border.size) == [42, 42]
}

test "the far side of a cube, with the far point on an edge or near it" {
  var cube = Tiling(4, 3)
  x = each(0.24, 0.25, 0.26)
  view = cube.dragged(View {}, at(x, 0.0), middle)
  if x != 0.25 {
    expect cube.address(view.center) == if x < 0.25 { [] } else { [0] }
  }

  outlines = cube.outlines_within(view, 0.99)
  expect outlines.size == 6
  cases: List<(Point, List<Int>)> = [
    (at(0.1, 0.0), [0]),
    (at(-0.1, 0.0), []),
    (at(0.9, 0.0), [0, 2]),
    (at(-0.9, 0.0), [2]),
    (at(0.0, 0.5), [1]),
    (at(0.0, -0.5), [3]),
  ]

  for (point, address) in cases {
    cell = try cube.cell_under(view, point)
    expect cube.address(cell) == address and is_only_in(outlines, cell, point)
  }
}

// Returns a view whose far point is a little way from a cell's middle, a corner or a point of an
// edge, where `target` says which.
fn aimed(edit sphere: Tiling, segments: Int, target: Int, miss: Point) -> View {
  start = View { rotation: 1.0, segments: 8 }
  outline = sphere.outline(start, sphere.neighbor(origin, 0))
  place = if target < 0 { outline.middle } else { outline.edges[0][target] }
  opposite = polar(radius(place) - 1.0, place.y.atan2(place.x))
  View { ..sphere.dragged(start, opposite, miss), segments }
}

// Returns how near a straight line comes to the middle of the disk.
fn line_clearance(a: Point, b: Point) -> F64 {
  (dx, dy) = (b.x - a.x, b.y - a.y)
  along = if a == b {
    0.0
  } else {
    (-(a.x * dx + a.y * dy) / (dx * dx + dy * dy)).clamp(0.0, 1.0)
  }

  radius(at(a.x + along * dx, a.y + along * dy))
}

// Checks what has to hold of a whole sphere, however few its segments.
fn expect_whole(edit sphere: Tiling, view: View) {
  // With no offset, edges get no extra points, so a coarse picture isn't whole. The tests above and
  // outlines.tests say what holds of it.
  if view.offset == middle and view.segments < 8 { return }

  outlines = sphere.outlines(view, 9)
  expect fit_together(edit sphere, outlines)

  // Near the rim, two edges can run closer together than their lines keep to them.
  all = outlines.flat_map(outline => outline.borders.flat_map(lines))
  expect not any_cross(all.filter(((a, b)) => max(radius(a), radius(b)) < 0.9))

  // The far cell's edges stay inside its rim.
  for far in outlines.filter(outline => outline.borders.size == 2) {
    for (a, b) in lines(far.borders[1]) {
      expect far.borders[0].all(point => leftness(a, b, point) > -1e-9)
    }
  }

  // No line between two points on the far half cuts in toward the middle.
  for (a, b) in all {
    outer = min(radius(a), radius(b))
    if outer > 0.55 { expect line_clearance(a, b) > outer - 0.02 }
  }

  // Each point is painted once.
  for i in 1..=40 {
    point = polar(0.9 * (F64(i) / 40.0).sqrt(), 2.4 * F64(i))
    expect outlines.filter_map(outline => nonzero(winding(outline, point))) == [1]
  }
}

fn nonzero(number: Int) -> Int? {
  if number == 0 { none } else { number }
}

test "a sphere is whole with its far point at or near a middle, a corner or an edge" {
  (sides, meeting) = each(spheres)
  var sphere = Tiling(sides, meeting)
  miss = polar(each(0.0, 1e-12, 1e-9, 9e-6, 1e-5, 1e-3, 0.03), each(1.0, 2.5))
  view = aimed(edit sphere, each(1, 8), each(-1, 0, 3, 4), miss)
  expect_whole(edit sphere, view)
  if view.segments == 8 { expect_clicks_are_seen(edit sphere, view, 0.98) }
}

test "a sphere is whole after any drags" (drags: Drags, last: Drag) {
  (sides, meeting) = each(spheres)
  var sphere = Tiling(sides, meeting)
  view = drag_about(edit sphere, View { segments: each(1, 2, 8) }, drags + [last])
  expect_whole(edit sphere, view)
}

test "a finely drawn sphere fits together with its far point near a corner or an edge" {
  var sphere = Tiling(3, each(3, 5))
  view = aimed(edit sphere, 5000, each(0, 3), polar(each(1e-9, 1e-5, 1e-3), 2.5))
  expect fit_together(edit sphere, sphere.outlines(View { ..view, zoom: each(1.0, 0.25, 10.0) }, 9))
}

test "a zoomed sphere fits together with its far point at or near a middle, a corner or an edge" {
  (sides, meeting) = each(spheres)
  var sphere = Tiling(sides, meeting)
  miss = polar(each(0.0, 1e-9, 9e-6, 1e-5, 1e-3, 0.03), 2.5)
  view = View {
    ..aimed(edit sphere, each(1, 8, 100), each(-1, 0, 3, 4), miss),
    zoom: each(0.25, 10.0),
  }

  expect fit_together(edit sphere, sphere.outlines(view, 9))
  if view.segments == 8 { expect_clicks_are_seen(edit sphere, view, 0.98) }
}
