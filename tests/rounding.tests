// Views whose offset is so near the rim that rounding decides where they are. Drags lead there in
// huge shapes, and a view can be set there in any shape.

import math { tau }
import tilings { Point, Tiling, View }
import ./helpers/formulas { at, gap, middle, polar, radius }
import ./helpers/inputs { Drags, Zoom, shapes, spot_limit }
import ./helpers/pictures { is_on_disk, winding }

test "a drag that rounding takes over the rim returns a view" {
  var tiling = Tiling(8, 8)
  view = tiling.dragged(View { offset: at(1.0 - 1e-15, 0.0) }, at(0.9, 0.1), at(-0.9, 0.0))
  expect tiling.cell_under(view, middle) is not none
}

test "a drag that rounding puts right on the rim comes to an end" {
  var tiling = Tiling(each(7, 8), 3)
  view = tiling.dragged(View { offset: at(1.0 - 1e-15, 0.0) }, at(0.9, 0.0), at(-0.9, 0.0))
  expect tiling.cell_under(view, middle) is not none and tiling.size() < 300
}

// A generated offset, from 0 to as near the rim as a view allows. It's often along an axis or a row
// of cells, where rounding is the same at every step.
data Offset { depth: u8, around: u8 }

fn Offset.point(self) -> Point {
  polar(1.0 - 0.5.powi(52 - Int(@depth) % 53), tau * F64(@around) / 24.0)
}

const more_shapes: List<(Int, Int)> = [(6, 4), (8, 3), (100, 100), (3, 100)]

test "a drag on any view returns one that can be clicked and drawn" (
  offset: Offset,
  drags: Drags,
  pick: Zoom,
) {
  (sides, meeting) = each(shapes + more_shapes)
  var tiling = Tiling(sides, meeting)
  var view = View { offset: offset.point(), segments: 1, zoom: pick.factor() }
  limit = spot_limit(tiling, view.zoom)

  // The first drag pushes the offset straight at the rim.
  outward = (polar(0.9 * limit, tau * F64(offset.around) / 24.0), middle)
  others = drags.map(drag => (drag.from.within(limit), drag.to.within(limit)))
  for (from, to) in [outward] + others {
    after = tiling.dragged(view, from, to)
    expect tiling.cell_under(after, to) is not none
    expect is_on_disk(tiling.outline(after, after.center))

    // Only rounding may keep it from moving.
    expect after != view or gap(from, to) < 1e-9 or radius(view.offset) > 1.0 - 1e-6
    view = after
  }
}

test "a fill leaves no hole in any view" (offset: Offset, degrees: u16) {
  (sides, meeting) = each(shapes + more_shapes)
  var tiling = Tiling(sides, meeting)
  view = View { rotation: F64(degrees).to_radians(), offset: offset.point() }
  fill = tiling.outlines_within(view, 0.5)
  under_middle = tiling.cell_under(view, middle)
  expect fill.all(is_on_disk) and fill.any(outline => outline.cell == under_middle)
  for i in 1..=20 {
    point = polar(0.023 * F64(i), 2.4 * F64(i))
    expect fill.any(outline => winding(outline, point) == 1)
  }
}
