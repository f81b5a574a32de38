// Finds the cells that come within a radius of the middle of the disk.

import ./grid { Grid }
import ./mesh { Cell, Side }
import ./placement { Placement }
import ./rounding
import ./space { Space }
import ./view { View }

pub data InvalidRadius { radius: F64 }

pub InvalidRadius is Shown {
  fn text(self) -> Text {
    "a radius on the disk has to be at least 0 and under 1, not {@radius}"
  }
}

// Returns the center, and then the other cells that come within a radius, which is measured with a
// zoom of 1.
pub fn cells_within(edit grid: Grid, space: Space, view: View, radius: F64) -> List<Placement> {
  claim result.size >= 1 and result[0].cell == view.center
  claim are_distinct(result)

  var fill = Fill { found: [], seen: Set() }
  center = view.placement(space)
  fill.spread(edit grid, space, radius, center)

  // An offset can be outside its center, and leave that cell out of reach.
  under_middle = center.walk_to_middle(edit grid, space)
  fill.spread(edit grid, space, radius, under_middle.reflected_into_disk(space))
  fill.found
}

type Fill { found: List<Placement>, seen: Set<Cell> }
  claim are_distinct(@found) and every item in @found { @seen.has(item.cell) }

// Adds a cell if it's new, and searches on from it across the edges that come within the radius.
// The straight line from the middle to any place within it crosses only such edges. So from the
// cell under the middle, this finds every cell that's in reach, and no others.
fn Fill.spread(edit self, edit grid: Grid, space: Space, radius: F64, start: Placement) {
  spec first = if (old @found).is_empty() { start.cell } else { (old @found)[0].cell }

  claim grid.mesh.extends(old grid.mesh)
  claim if (old @seen).has(start.cell) {
    identical(@found, old @found)
  } else {
    @found.size >= 1 and @found[0].cell == first
  }

  if not @seen.add(start.cell) { return }

  var next = @found.size
  @found.push(start)
  while next < @found.size {
    placed = @found[next]
    next += 1
    for edge in 0..grid.shape.sides {
      invariant are_distinct(@found) and every item in @found { @seen.has(item.cell) }

      if space.clearance(placed.frame, edge) > radius + rounding.fill_margin { continue }

      // Most edges lead to a cell that's been found, so a frame is only worked out for a new one.
      neighbor = grid.cross(Side { cell: placed.cell, edge }).cell
      if @seen.add(neighbor) { @found.push(placed.across(edit grid, space, edge)) }
    }
  }
}

spec fn are_distinct(found: [Placement]) -> Bool {
  every i, item in found {
    every j in 0..i { found[j].cell != item.cell }
  }
}
