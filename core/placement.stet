// Carries a cell's frame from neighbor to neighbor.
//
// No position is stored. Each call starts again from its view's center, so it's as precise a
// million steps from the origin as it is at the origin.

import ./grid { Grid }
import ./mesh { Cell, Side }
import ./space { Motion, Space }

// A cell, and the motion that takes it from its own frame to where a view has it.
pub data Placement { cell: Cell, frame: Motion }

// Returns the neighbor that's across an edge, and grows it if it's missing.
pub fn Placement.across(self, edit grid: Grid, space: Space, edge: Int) -> Placement {
  entered = grid.cross(Side { cell: @cell, edge })
  Placement { cell: entered.cell, frame: space.across(@frame, edge, entered.edge) }
}

// Walks to the cell that's under the middle of the disk.
pub fn Placement.walk_to_middle(self, edit grid: Grid, space: Space) -> Placement {
  var placed = self, seen = Set.of([@cell])
  while space.exit_toward_middle(placed.frame) is some(edge) {
    next = placed.across(edit grid, space, edge)

    // Each step gets nearer, so only rounding on an edge or at a corner can lead back to a cell.
    if not seen.add(next.cell) { break }
    placed = next

    // Rounding can put the walk's goal on the rim, endlessly far away. It usually takes it off
    // again in a few steps, but along a straight row of cells it may never do so.
    if seen.size > 64 { placed.frame = space.clear_of_rim(placed.frame) }
  }

  placed
}
