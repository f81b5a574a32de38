import tilings { Point, Side, Tiling, View, origin }
import ./helpers/formulas { at, distance, radius }
import ./helpers/inputs { Drags, Spot, drag_about, off_board, shapes, spot_limit, wander }
import ./helpers/pictures { clicked }

test "a click among heptagons goes by the true edges, whatever the segments" {
  cases: List<(F64, F64, List<Int>)> = [
    (0.0, 0.0, []),
    (0.26, 0.0, []),
    (0.27, 0.0, [0]),
    (-0.6, 0.7, [3, 2, 4]),
  ]

  (x, y, address) = each(cases)
  var tiling = Tiling(7, 3)
  expect clicked(edit tiling, View { segments: each(8, 1) }, x, y) == address
}

test "a click off the board gives no cell and grows nothing" {
  var tiling = Tiling(each(4, 6, 7), 3)
  expect tiling.cell_under(View {}, each(off_board)) is none and tiling.size() == 1
  expect tiling.cell_under(View {}, at(0.0, -0.995)) is not none
}

// A cell is just the places that are no nearer to any of its neighbors' middles than to its own.
fn clicks_nearest_middle(edit tiling: Tiling, view: View, point: Point) -> Bool {
  cell = tiling.cell_under(view, point) else return false
  away = ([cell] + tiling.neighbors(cell)).map(other => {
    distance(tiling.geometry(), point, tiling.outline(view, other).middle)
  })

  away.all(other => away[0] <= other + 1e-7)
}

test "a click gives the cell whose middle is nearest" (turns: List<u8>, drags: Drags, spot: Spot) {
  (sides, meeting) = each(shapes)
  var tiling = Tiling(sides, meeting)
  start = View { center: wander(edit tiling, origin, turns), rotation: 1.0, segments: 1 }
  point = spot.within(spot_limit(tiling))
  expect clicks_nearest_middle(edit tiling, start, point)
  expect clicks_nearest_middle(edit tiling, drag_about(edit tiling, start, drags), point)
}

test "a click on an edge or at a corner gives a cell that touches it" {
  (sides, meeting) = each(shapes)
  var tiling = Tiling(sides, meeting)
  view = View { rotation: each(0.0, 1.0), segments: 2 }
  for outline in tiling.outlines(view, 1) {
    for edge, line in outline.edges {
      if line.any(point => radius(point) > 0.995) { continue }

      var side = Side { cell: outline.cell, edge }
      expect [side.cell, tiling.cross(side).cell].has(try tiling.cell_under(view, line[1]))

      at_corner = List.filled_by(meeting, _ => {
        side = tiling.cross(tiling.turned(side, 1))
        side.cell
      })

      expect at_corner.has(try tiling.cell_under(view, line[2]))
    }
  }
}
