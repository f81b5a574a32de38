// The plane's cells are squeezed so thin near the rim that a drag has a shorter reach there.

import tilings { Tiling, View, origin }
import ./helpers/formulas { at, gap, magnified, middle, polar, radius }
import ./helpers/inputs { Spot, Zoom }

const flat_shapes: List<(Int, Int)> = [(4, 4), (3, 6), (6, 3)]

test "a drag that's out of reach in the plane changes nothing and grows nothing" {
  (sides, meeting) = each(flat_shapes)
  (zoom, from, to) = each(
    (0.25, at(0.93, 0.0), middle),
    (0.25, middle, at(0.93, 0.0)),
    (1.0, at(0.985, 0.0), middle),
    (10.0, at(0.996, 0.0), middle),
    (0.25, at(0.7035, 0.7035), at(-0.7035, -0.7035)),
  )

  var tiling = Tiling(sides, meeting)
  expect tiling.dragged(View { zoom }, from, to) == View { zoom } and tiling.size() == 1
}

test "a drag that's just in reach among squares goes all the way" {
  var tiling = Tiling(4, 4)
  (zoom, x, steps) = each((0.25, 0.92, 75), (1.0, 0.97, 50), (10.0, 0.994, 25))
  view = tiling.dragged(View { zoom }, at(x, 0.0), middle)
  expect tiling.distance(origin, view.center) == steps
}

test "three long swipes across zoomed-out squares" {
  var tiling = Tiling(4, 4), view = View { zoom: 0.25 }
  for _ in 0..3 {
    view = tiling.dragged(view, at(0.65, 0.65), at(-0.65, -0.65))
  }

  expect tiling.size() == 99_225
}

test "a click in the plane reaches further than a drag" {
  var tiling = Tiling(4, 4)
  cell = try tiling.cell_under(View { zoom: 0.25 }, at(0.93, 0.0))
  expect tiling.distance(origin, cell) == 85
}

test "a drag in curved space reaches the whole board" {
  var tiling = Tiling(each(7, 4), 3)
  view = tiling.dragged(View { zoom: 0.25 }, at(0.99, 0.0), middle)
  expect gap(tiling.outline(view, origin).middle, at(-0.99, 0.0)) < 1e-6
}

test "a drag near the plane's rim is cheap, and moves just when it's in reach" (
  out: u8,
  degrees: u16,
  spot: Spot,
  pick: Zoom,
) {
  (sides, meeting) = each(flat_shapes)
  var tiling = Tiling(sides, meeting)
  before = View { rotation: 1.0, offset: at(0.1, 0.0), zoom: pick.factor() }

  // These places run from 0.96 to the rim, and step over 0.98, where either answer will do.
  place = polar(0.96 + 0.04 * (F64(out) + 0.5) / 256.0, F64(degrees).to_radians())
  (far, other) = (magnified(place, before.zoom), spot.within(0.995))
  (from, to) = each((far, other), (other, far), (far, at(-far.x, -far.y)))
  after = tiling.dragged(before, from, to)
  expect tiling.size() < 12_000

  longest = max(radius(from), radius(to))
  if longest > 0.995 or magnified(at(longest, 0.0), 1.0 / before.zoom).x > 0.98 {
    expect after == before and tiling.size() == 1
  } else {
    expect tiling.cell_under(after, to) == tiling.cell_under(before, from)
  }
}
