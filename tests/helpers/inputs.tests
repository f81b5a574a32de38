// Inputs for tests: shapes to try, and generated points, zooms, walks and drags.

import math { tau }
import tilings { Cell, Point, Side, Tiling, View }
import ./formulas { at, magnified, polar }

// Shapes of each geometry, with odd and even numbers, and with short and long edges.
pub const shapes: List<(Int, Int)> = [
  (3, 3),
  (4, 3),
  (3, 4),
  (5, 3),
  (3, 5),
  (4, 4),
  (6, 3),
  (3, 6),
  (7, 3),
  (3, 7),
  (5, 4),
  (4, 5),
  (8, 8),
  (3, 20),
  (20, 3),
]

// A zoom bends long edges most, and the more cells meet at a corner, the longer their edges.
pub const zoom_shapes: List<(Int, Int)> = shapes + [(3, 100), (5, 100)]

// These are tried with offsets that are within rounding of the rim.
pub const rim_shapes: List<(Int, Int)> = shapes + [(6, 4), (8, 3), (100, 100), (3, 100)]

pub const off_board: List<Point> = [
  at(0.996, 0.0),
  at(0.0, -(0.995.nextafter(1.0))),
  at(0.8, 0.8),
  at(F64.nan(), 0.0),
  at(0.0, F64.infinity()),
  at(F64.max_value(), F64.min_value()),
]

// A generated point of the disk.
pub data Spot { out: u8, around: u8 }

pub fn Spot.within(self, limit: F64) -> Point {
  polar(limit * F64(@out) / 256.0, tau * F64(@around) / 240.0)
}

// A generated offset, from 0 to as near the rim as a view allows. It's often along an axis or a row
// of cells, where rounding is the same at every step.
pub data Offset { depth: u8, around: u8 }

pub fn Offset.point(self) -> Point {
  polar(1.0 - 0.5.powi(52 - Int(@depth) % 53), tau * F64(@around) / 24.0)
}

// A generated zoom. Both limits come up often.
pub type Zoom = least | most | between(u8)

pub fn Zoom.factor(self) -> F64 {
  match self {
    :least => 0.25
    :most => 10.0
    :between(step) => 0.25 * 40.0.pow(F64(step) / 256.0)
  }
}

// Starts at a cell's edge 0. For each number, it turns that many edges and crosses.
pub fn wander(edit tiling: Tiling, from: Cell, turns: [u8]) -> Cell {
  var side = Side { cell: from, edge: 0 }
  for turn in turns { side = tiling.cross(tiling.turned(side, turn)) }
  side.cell
}

pub data Drag { from: Spot, to: Spot }
pub type Drags = List<Drag> where it.size <= 6

// How far out a generated point may be. In the plane that's short of a drag's reach of 0.98, where
// a test would grow too many cells.
pub fn spot_limit(tiling: Tiling, zoom: F64 = 1.0) -> F64 {
  if tiling.geometry() == :flat { magnified(at(0.95, 0.0), zoom).x } else { 0.995 }
}

pub fn drag_about(edit tiling: Tiling, start: View, drags: [Drag]) -> View {
  limit = spot_limit(tiling, start.zoom)
  var view = start
  for drag in drags {
    view = tiling.dragged(view, drag.from.within(limit), drag.to.within(limit))
  }

  view
}
