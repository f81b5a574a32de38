// Views whose offset is so near the rim that rounding decides where they are. Drags lead there in
// huge shapes, and a view can be set there in any shape.

import math { tau }
import tilings { Tiling, View }
import ./helpers/formulas { at, gap, middle, polar, radius }
import ./helpers/inputs { Drags, Offset, Zoom, rim_shapes, spot_limit }
import ./helpers/pictures { is_on_disk }

test "a drag that rounding takes over the rim returns a view" {
  var tiling = Tiling(8, 8)
  view = tiling.dragged(View { offset: at(1.0 - 1e-15, 0.0) }, at(0.9, 0.1), at(-0.9, 0.0))
  expect tiling.cell_under(view, middle) is not none
}

test "a drag that rounding puts right on the rim comes to an end" {
  var tiling = Tiling(each(7, 8), 3)
  view = tiling.dragged(View { offset: at(1.0 - 1e-15, 0.0) }, at(0.9, 0.0), at(-0.9, 0.0))
  expect tiling.cell_under(view, middle) is not none and tiling.size() < 300
}

test "a drag on any view returns one that can be clicked and drawn" (
  offset: Offset,
  drags: Drags,
  pick: Zoom,
) {
  (sides, meeting) = each(rim_shapes)
  var tiling = Tiling(sides, meeting)
  var view = View { offset: offset.point(), segments: 1, zoom: pick.factor() }
  limit = spot_limit(tiling, view.zoom)

  // The first drag pushes the offset straight at the rim.
  outward = (polar(0.9 * limit, tau * F64(offset.around) / 24.0), middle)
  others = drags.map(drag => (drag.from.within(limit), drag.to.within(limit)))
  for (from, to) in [outward] + others {
    after = tiling.dragged(view, from, to)
    expect tiling.cell_under(after, to) is not none
    expect is_on_disk(tiling.outline(after, after.center))

    // Only rounding may keep it from moving.
    expect after != view or gap(from, to) < 1e-9 or radius(view.offset) > 1.0 - 1e-6
    view = after
  }
}
