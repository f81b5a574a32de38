// Carries a cell's frame from neighbor to neighbor.
//
// No position is stored. Each call starts again from its view's center, so it's as precise a
// million steps from the origin as it is at the origin.

import ./grid { Grid }
import ./mesh { Cell, Side }
import ./rounding
import ./space { Motion, Space, length }

// A cell, and the motion that takes it from its own frame to where a view has it.
pub data Placement { cell: Cell, frame: Motion }

// Returns the neighbor that's across an edge, and grows it if it's missing.
pub fn Placement.across(self, edit grid: Grid, space: Space, edge: Int) -> Placement {
  claim grid.mesh.extends(old grid.mesh) and result.cell.number < grid.mesh.size

  entered = grid.cross(Side { cell: @cell, edge })
  Placement { cell: entered.cell, frame: space.across(@frame, edge, entered.edge) }
}

// Walks to the cell that's under the middle of the disk.
pub fn Placement.walk_to_middle(self, edit grid: Grid, space: Space) -> Placement {
  claim grid.mesh.extends(old grid.mesh)
  claim result.cell == @cell or result.cell.number < grid.mesh.size

  var placed = self, seen = Set.of([@cell])
  while space.exit_toward_middle(placed.frame) is some(edge) {
    next = placed.across(edit grid, space, edge)

    // Each step gets nearer, so only rounding on an edge or at a corner can lead back to a cell.
    if not seen.add(next.cell) { break }
    placed = next
    if seen.size > rounding.cells_before_nudge { placed = placed.nudged_off_rim(space) }
  }

  placed
}

// Rounding can put a hyperbolic walk's goal right on the rim, endlessly far away, and along a
// straight row of cells it may stay there. This moves it just inside, so that the walk can end.
fn Placement.nudged_off_rim(self, space: Space) -> Placement {
  from_rim = (length(@frame.offset()) - 1.0).abs()
  if space.geometry != :hyperbolic or from_rim >= rounding.rim_margin { return self }
  Placement { ..self, frame: @frame.with_offset_scaled(1.0 - 2.0 * rounding.rim_margin) }
}

// Rounding can also push that goal over the rim. The walk then ends, but with a frame that would
// draw the whole picture reflected outside the disk. This reflects it back.
//
// Of the calls that walk, only a fill needs it, since only a fill draws with that frame. A click
// uses just the cell, and a drag finds no usable offset in the frame, so it keeps its view.
pub fn Placement.reflected_into_disk(self, space: Space) -> Placement {
  radius = length(@frame.offset())
  if space.geometry != :hyperbolic or radius <= 1.0 { return self }
  Placement { ..self, frame: @frame.with_offset_scaled(1.0 / (radius * radius)) }
}
