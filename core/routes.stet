// Finds shortest routes without relying on a search, whose cost can be exponential in the distance.
//
// A grid knows the shortest way from its origin to each cell, and a regular tiling looks the same
// from everywhere. So any walk between two cells can be repeated in a scratch grid whose origin
// stands for the first of them, and that grid then knows the shortest way to the second.

import ./grid { Grid }
import ./mesh { Cell, Side, origin }

// `cells` includes both ends, and `edges[i]` is the edge of `cells[i]` that leads to the next one.
pub data Route { cells: List<Cell>, edges: List<Int> }

spec fn Route.is_connected(self, grid: Grid) -> Bool {
  @cells.size == @edges.size + 1
    and every i, edge in @edges { grid.mesh.leads(@cells[i], edge, @cells[i + 1]) }
}

pub fn distance(grid: Grid, from: Cell, to: Cell) -> Size {
  (scratch, target) = recentered(grid, from, to)
  scratch.ring_of(target)
}

pub fn shortest(edit grid: Grid, from: Cell, to: Cell) -> Route {
  (scratch, target) = recentered(grid, from, to)

  // An address enters each cell by its edge 0, so its edges are also its turns.
  route = follow(edit grid, from, scratch.address(target))
  if route.cells.last() != to { panic("a walk ends in the same place in every grid") }
  route
}

// Returns a new grid whose origin stands for `center`, and its cell that stands for `other`.
fn recentered(grid: Grid, center: Cell, other: Cell) -> (Grid, Cell) {
  var scratch = Grid(grid.shape)
  cells = follow(edit scratch, origin, turns_between(grid, center, other)).cells
  (scratch, cells[cells.size - 1])
}

// Returns a walk between two cells. Two grids number a place's edges differently, so each step is
// given as the number of edges to turn from the side that the walk came in by. The first is counted
// from edge 0.
//
// It climbs to the ancestor that their first parents have in common, but even for neighbors that
// can be as far back as the origin. So a search keeps pace with the climb, and the first to finish
// gives the walk.
fn turns_between(grid: Grid, from: Cell, to: Cell) -> List<Int> {
  var inward = List<Int>(), outward = List<Int>()
  var start = Side { cell: from, edge: 0 }, end = to, search = Search(to)
  while start.cell != end {
    search.advance(grid)
    if search.has_reached(from) { return search.turns_from(grid, from) }

    if grid.ring_of(start.cell) > grid.ring_of(end) {
      inward.push(-start.edge)
      start = grid.entrance(start.cell)
    } else {
      entrance = grid.entrance(end)
      outward.push(entrance.edge)
      end = entrance.cell
    }
  }

  // On the way out, each cell is entered by its edge 0, apart from the ancestor itself.
  outward.reverse()
  if not outward.is_empty() { outward[0] -= start.edge }
  inward + outward
}

// A breadth-first search outward from a goal, along the edges that are already glued. `exits` has
// the edge that leads toward the goal from each cell that's been reached, or none for the goal.
type Search { exits: Map<Cell, Int?>, waiting: Deque<Cell> }

fn Search.new(goal: Cell) -> Search {
  var search = Search { exits: Map(), waiting: Deque() }
  search.reach(goal, none)
  search
}

fn Search.has_reached(self, cell: Cell) -> Bool { @exits.has(cell) }

fn Search.reach(edit self, cell: Cell, exit: Int?) {
  @exits[cell] = exit
  @waiting.push_back(cell)
}

// Looks across the edges of one more cell.
fn Search.advance(edit self, grid: Grid) {
  cell = @waiting.pop_front() else panic("all the cells of a grid are connected")
  for edge in 0..grid.shape.sides {
    entered = grid.mesh.twin(Side { cell, edge }) else continue
    if not @has_reached(entered.cell) { @reach(entered.cell, entered.edge) }
  }
}

// Returns the walk to the goal from a cell that's been reached.
fn Search.turns_from(self, grid: Grid, from: Cell) -> List<Int> {
  var turns = List<Int>(), entered = Side { cell: from, edge: 0 }
  while @exits.get(entered.cell) is some(some(edge)) {
    turns.push(edge - entered.edge)
    entered = grid.mesh.twin(Side { ..entered, edge }) else panic("a search follows glued edges")
  }

  turns
}

fn follow(edit grid: Grid, from: Cell, turns: [Int]) -> Route {
  claim grid.mesh.extends(old grid.mesh)
  claim result.cells.first() == from and result.is_connected(grid)

  var route = Route { cells: [from], edges: [] }, entered = Side { cell: from, edge: 0 }
  for turn in turns {
    invariant route.cells.first() == from and route.cells.last() == entered.cell

    exit = grid.mesh.turned(entered, turn)
    entered = grid.cross(exit)
    route.edges.push(exit.edge)
    route.cells.push(entered.cell)
  }

  route
}
