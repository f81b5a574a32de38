// Finds shortest routes without a search, whose cost would be exponential in a hyperbolic tiling.
//
// A grid knows the shortest way from its origin to each cell, and a regular tiling looks the same
// from everywhere. So any walk between two cells can be repeated in a scratch grid whose origin
// stands for the first of them, and that grid then knows the shortest way to the second.

import ./grid { Grid }
import ./mesh { Cell, Side, origin }

// `cells` includes both ends, and `edges[i]` is the edge of `cells[i]` that leads to the next one.
pub data Route { cells: List<Cell>, edges: List<Int> }

spec fn Route.is_connected(self, grid: Grid) -> Bool {
  @cells.size == @edges.size + 1
    and every i, edge in @edges { grid.mesh.leads(@cells[i], edge, @cells[i + 1]) }
}

pub fn distance(grid: Grid, from: Cell, to: Cell) -> Size {
  (scratch, target) = recentered(grid, from, to)
  scratch.ring_of(target)
}

pub fn shortest(edit grid: Grid, from: Cell, to: Cell) -> Route {
  (scratch, target) = recentered(grid, from, to)
  route = follow(edit grid, from, turns_between(scratch, origin, target))
  if route.cells.last() != to { panic("a walk ends in the same place in every grid") }
  route
}

// Returns a new grid whose origin stands for `center`, and its cell that stands for `other`.
fn recentered(grid: Grid, center: Cell, other: Cell) -> (Grid, Cell) {
  var scratch = Grid(grid.shape)
  cells = follow(edit scratch, origin, turns_between(grid, center, other)).cells
  (scratch, cells[cells.size - 1])
}

// Returns a walk between two cells, by way of the ancestor that their first parents have in common.
// Two grids number a place's edges differently, so each step is given as the number of edges to
// turn from the side that the walk came in by. The first is counted from edge 0.
fn turns_between(grid: Grid, from: Cell, to: Cell) -> List<Int> {
  var inward = List<Int>(), outward = List<Int>()
  var start = Side { cell: from, edge: 0 }, end = to
  while start.cell != end {
    if grid.ring_of(start.cell) > grid.ring_of(end) {
      inward.push(-start.edge)
      start = grid.entrance(start.cell)
    } else {
      entrance = grid.entrance(end)
      outward.push(entrance.edge)
      end = entrance.cell
    }
  }

  // On the way out, each cell is entered by its edge 0, apart from the ancestor itself.
  outward.reverse()
  if not outward.is_empty() { outward[0] -= start.edge }
  inward + outward
}

fn follow(edit grid: Grid, from: Cell, turns: [Int]) -> Route {
  claim grid.mesh.extends(old grid.mesh)
  claim result.cells.first() == from and result.is_connected(grid)

  var route = Route { cells: [from], edges: [] }, entered = Side { cell: from, edge: 0 }
  for turn in turns {
    invariant route.cells.first() == from and route.cells.last() == entered.cell

    exit = grid.mesh.turned(entered, turn)
    entered = grid.cross(exit)
    route.edges.push(exit.edge)
    route.cells.push(entered.cell)
  }

  route
}
