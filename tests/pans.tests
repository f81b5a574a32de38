// A pan slides a neighbor of the center to the middle of the disk, without spinning the picture.

import math { pi }
import tilings { Point, Tiling, View }
import ./helpers/formulas { at, gap, middle, radius }
import ./helpers/inputs { Drags, drag_about, shapes }
import ./helpers/pictures { are_alike, middle_of, shows }

test "after a pan, the old center is straight behind" (edges: List<u8>) {
  var tiling = Tiling(each(3, 4, 5, 7, 12), each(3, 4))
  var view = View { rotation: each(0.5, 1e300), segments: 3 }
  for pick in edges {
    edge = Int(pick) % tiling.shape().sides
    ahead = tiling.outline(view, tiling.neighbor(view.center, edge))
    next = tiling.panned(view, edge)
    behind = tiling.outline(next, view.center).middle
    expect next.center == ahead.cell and next.segments == 3
    expect gap(behind, Point { x: -ahead.middle.x, y: -ahead.middle.y }) < 1e-9
    view = next
  }
}

test "a dragged view can be turned and panned" {
  var tiling = Tiling(7, 3)
  view = tiling.dragged(View {}, at(0.5, 0.2), at(-0.3, 0.4))
  turned = View { ..view, rotation: view.rotation + pi / 2.0 }
  expect shows(edit tiling, turned, [], -0.487640, -0.625507)

  panned = tiling.panned(view, 1)
  expect tiling.address(panned.center) == [0, 3]
  expect shows(edit tiling, panned, [0, 3], 0.0, 0.0)
  expect shows(edit tiling, panned, [], 0.162916, 0.772624)
}

test "a pan crosses an edge of the center, even if the offset is outside it" {
  var tiling = Tiling(7, 3)
  view = tiling.panned(View { offset: at(0.9, 0.3) }, 0)
  expect tiling.address(view.center) == [0] and view.offset == middle
  expect shows(edit tiling, view, [], -0.429558, 0.249919)
}

test "a pan does what dragging the neighbor's middle would" (drags: Drags, pick: u8) {
  (sides, meeting) = each(shapes)
  var tiling = Tiling(sides, meeting)
  view = drag_about(edit tiling, View { segments: 1 }, drags)
  edge = Int(pick) % sides
  neighbor = tiling.neighbor(view.center, edge)
  from = middle_of(edit tiling, view, neighbor)
  if radius(from) > 0.995 { return }

  by_drag = tiling.dragged(view, from, middle)
  expect are_alike(edit tiling, tiling.panned(view, edge), by_drag, neighbor)
}
