import tilings { Cell, Side, Tiling }

// Starts at a cell's edge 0. For each number, it turns that many edges and crosses.
pub fn wander(edit tiling: Tiling, from: Cell, turns: [u8]) -> Cell {
  var side = Side { cell: from, edge: 0 }
  for turn in turns { side = tiling.cross(tiling.turned(side, turn)) }
  side.cell
}
