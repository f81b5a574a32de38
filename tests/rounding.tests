// Views whose offset is so near the rim that rounding decides where they are. Drags lead there in
// huge shapes, and a view can be set there in any shape.

import tilings { Tiling, View }
import ./places { at }

const middle = at(0.0, 0.0)

test "a drag that rounding takes over the rim returns a view" {
  var tiling = Tiling(8, 8)
  view = tiling.dragged(View { offset: at(1.0 - 1e-15, 0.0) }, at(0.9, 0.1), at(-0.9, 0.0))
  expect tiling.cell_under(view, middle) is not none
}

test "a drag that rounding puts right on the rim comes to an end" {
  var tiling = Tiling(each(7, 8), 3)
  view = tiling.dragged(View { offset: at(1.0 - 1e-15, 0.0) }, at(0.9, 0.0), at(-0.9, 0.0))
  expect tiling.cell_under(view, middle) is not none and tiling.size() < 300
}
