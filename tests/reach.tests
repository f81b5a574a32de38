// The plane's cells are squeezed so thin near the rim that a drag has a shorter reach there.

import tilings { Tiling, View, origin }
import ./places { at, gap }

const middle = at(0.0, 0.0)
const flat_shapes: List<(Int, Int)> = [(4, 4), (3, 6), (6, 3)]

test "a drag that's out of reach in the plane changes nothing and grows nothing" {
  (sides, meeting) = each(flat_shapes)
  (zoom, from, to) = each(
    (0.25, at(0.93, 0.0), middle),
    (0.25, middle, at(0.93, 0.0)),
    (1.0, at(0.985, 0.0), middle),
    (10.0, at(0.996, 0.0), middle),
    (0.25, at(0.7035, 0.7035), at(-0.7035, -0.7035)),
  )

  var tiling = Tiling(sides, meeting)
  expect tiling.dragged(View { zoom }, from, to) == View { zoom } and tiling.size() == 1
}

test "a drag that's just in reach among squares goes all the way" {
  var tiling = Tiling(4, 4)
  (zoom, x, steps) = each((0.25, 0.92, 75), (1.0, 0.97, 50), (10.0, 0.994, 25))
  view = tiling.dragged(View { zoom }, at(x, 0.0), middle)
  expect tiling.distance(origin, view.center) == steps
}

test "three long swipes across zoomed-out squares" {
  var tiling = Tiling(4, 4), view = View { zoom: 0.25 }
  for _ in 0..3 {
    view = tiling.dragged(view, at(0.65, 0.65), at(-0.65, -0.65))
  }

  expect tiling.size() == 99_225
}

test "a click in the plane reaches further than a drag" {
  var tiling = Tiling(4, 4)
  cell = try tiling.cell_under(View { zoom: 0.25 }, at(0.93, 0.0))
  expect tiling.distance(origin, cell) == 85
}

test "a drag in curved space reaches the whole board" {
  var tiling = Tiling(each(7, 4), 3)
  view = tiling.dragged(View { zoom: 0.25 }, at(0.99, 0.0), middle)
  expect gap(tiling.outline(view, origin).middle, at(-0.99, 0.0)) < 1e-6
}
