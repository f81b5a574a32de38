import tilings { Cell, Side, Tiling, View }
import ./places { Spot, at, magnified }

// Starts at a cell's edge 0. For each number, it turns that many edges and crosses.
pub fn wander(edit tiling: Tiling, from: Cell, turns: [u8]) -> Cell {
  var side = Side { cell: from, edge: 0 }
  for turn in turns { side = tiling.cross(tiling.turned(side, turn)) }
  side.cell
}

pub data Drag { from: Spot, to: Spot }
pub type Drags = List<Drag> where it.size <= 6

// How far out a generated point may be. Near the rim, the plane takes too many cells for a test.
pub fn reach(tiling: Tiling, zoom: F64 = 1.0) -> F64 {
  if tiling.geometry() == :flat { magnified(at(0.95, 0.0), zoom).x } else { 0.995 }
}

pub fn drag_about(edit tiling: Tiling, start: View, drags: [Drag]) -> View {
  limit = reach(tiling, start.zoom)
  var view = start
  for drag in drags {
    view = tiling.dragged(view, drag.from.within(limit), drag.to.within(limit))
  }

  view
}
