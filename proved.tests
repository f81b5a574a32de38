// The laws are only proved for calls that return, so these see that they do.

import ./tilings { origin }

test "a walk around a corner comes back, on a sphere too" {
  (sides, meeting, turn) = (each(3..=7), each(3..=7), each(Turn.all))
  var tiling = Tiling<Text>(sides, meeting)
  start = Side { cell: try tiling.cell_at([0, 2, 2, 1]), edge: each(0..sides) }
  expect walk_around_corner(edit tiling, start, turn) == start
  expect count_cells_at_corner(edit tiling, start, turn) == meeting
  expect crossing_back_returns(edit tiling, start, [:rings(origin, 2), :route(origin, start.cell)])
}

test "only the far side of a sphere has no neighbor that's further out" {
  var tiling = Tiling<Text>(each(3..=7), each(3..=7))
  rings = tiling.rings(origin, if tiling.geometry() == :spherical { 9 } else { 3 })
  for distance, ring in rings {
    is_far_side = tiling.geometry() == :spherical and distance == rings.size - 1
    for cell in ring {
      expect has_further_neighbor(edit tiling, cell) != is_far_side
    }
  }
}
