// Finds the rings around any cell, by a breadth-first search that grows the grid as it goes.

import ./grid { Grid }
import ./mesh { Cell, Side }

// Returns the rings from 0 to `radius`, or fewer if a sphere runs out of cells. Each is in
// counterclockwise order, and gives each cell as the side that it was entered by, which leads to
// the ring before. The center is given as its edge 0.
pub fn around(edit grid: Grid, center: Cell, radius: Size) -> List<List<Side>> {
  first = Side { cell: center, edge: 0 }
  var rings: List<List<Side>> = [[first]], seen = Set.of([center])
  for inner in 0..radius {
    var ring = List<Side>()
    for entrance in rings[inner] {
      // Going around each cell from its entrance is what keeps the new ring in order.
      for edges in 0..grid.shape.sides {
        entered = grid.cross(grid.mesh.turned(entrance, edges))
        if seen.add(entered.cell) { ring.push(entered) }
      }
    }

    if ring.is_empty() { break }
    rings.push(ring)
  }

  rings
}
