// Draws cells on the unit disk: some rings of them, a fill, or just one.

import ./fill { InvalidRadius }
import ./grid { Grid }
import ./lens
import ./mesh { Cell }
import ./pen { Outline, Pen }
import ./placement { Placement }
import ./rings
import ./routes
import ./view { View }

// Returns the outlines of the cells in rings 0 to `radius` around the view's center.
pub fn outlines(edit grid: Grid, view: View, radius: Size) -> List<Outline> {
  claim grid.mesh.extends(old grid.mesh)

  pen = Pen(grid.shape, view)
  var drawn = List<Outline>(), inner_ring = Map<Cell, Placement>()
  for entrances in rings.around(edit grid, view.center, radius) {
    var ring = Map<Cell, Placement>()
    for entered in entrances {
      placed = if entered.cell == view.center {
        view.placement(pen.space)
      } else {
        exit = grid.cross(entered)
        inner = inner_ring.get(exit.cell) else panic("a cell is entered from the ring before")
        inner.across(edit grid, pen.space, exit.edge)
      }

      ring[placed.cell] = placed
      drawn.push(pen.draw(placed))
    }

    inner_ring = ring
  }

  drawn
}

pub fn outlines_within(edit grid: Grid, view: View, radius: F64) -> List<Outline> {
  if not (0.0 <= radius < 1.0) { fail InvalidRadius { radius } }

  pen = Pen(grid.shape, view)
  found = fill.cells_within(edit grid, pen.space, view, lens.unzoomed_radius(radius, view.zoom))
  List.filled_by(found.size, i => pen.draw(found[i]))
}

pub fn outline(edit grid: Grid, view: View, cell: Cell) -> Outline {
  claim grid.mesh.extends(old grid.mesh)

  pen = Pen(grid.shape, view)

  // Rounding errors would be magnified along a route that went further out and then came back.
  route = routes.shortest(edit grid, view.center, cell)
  var placed = view.placement(pen.space)
  for edge in route.edges { placed = placed.across(edit grid, pen.space, edge) }
  pen.draw(placed)
}
