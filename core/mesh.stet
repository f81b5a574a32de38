// Records which edges are glued together. It doesn't decide which ones should be.

// Cells are numbered from 0, in the order that they were grown.
pub type Cell { pub readonly number: Size }

pub Cell is Equal
pub Cell is Ordered

pub Cell is Shown {
  fn text(self) -> Text { "#{@number}" }
}

pub const origin = Cell { number: 0 }

// An edge, as seen from one of its two cells. A cell's edges are numbered counterclockwise from 0.
pub data Side { cell: Cell, edge: Int }

// A way to turn inside a cell. Each way also picks one of a side's two corners: the one that the
// side shares with the next edge in that direction.
pub table Turn     | step: Int {
  clockwise        | -1
  counterclockwise | 1
}

// A walk around one corner, which still has to cross `steps` edges, starting with `at`.
pub data Walk { at: Side, turn: Turn, steps: Int }

const open = -1

// `twins` has a slot for each side of each cell, which holds the slot that it's glued to.
pub type Mesh { pub readonly sides: Int, pub readonly size: Size, twins: List<Int> }
  where sides >= 3

// Returns a mesh that has just the origin.
pub fn Mesh.new(sides: Int) -> Mesh { Mesh { sides, size: 1, twins: List.filled(sides, open) } }

pub fn Mesh.has(self, side: Side) -> Bool { side.cell.number < @size and 0 <= side.edge < @sides }

// Adds a cell whose sides are all open.
pub fn Mesh.add_cell(edit self) -> Cell {
  @twins.grow_by(@sides, open)
  @size += 1
  Cell { number: @size - 1 }
}

// Returns the side that this one is glued to, or none if it's still open.
pub fn Mesh.twin(self, side: Side) -> Side? {
  require @has(side)

  slot = @twins[@slot(side)]
  if slot == open { return none }
  Side { cell: Cell { number: slot / @sides }, edge: slot % @sides }
}

pub fn Mesh.glue(edit self, a: Side, b: Side) {
  require a.cell != b.cell, @twin(a) is none, @twin(b) is none

  @twins[@slot(a)] = @slot(b)
  @twins[@slot(b)] = @slot(a)
}

fn Mesh.slot(self, side: Side) -> Int { side.cell.number * @sides + side.edge }

// Returns the side that's `edges` further counterclockwise in the same cell.
pub fn Mesh.turned(self, side: Side, edges: Int) -> Side {
  Side { ..side, edge: (side.edge + edges % @sides).floor_mod(@sides) }
}

// Walks around one of a side's corners, away from that side, as far as the glued edges allow.
pub fn Mesh.walk_around(self, from: Side, turn: Turn, steps: Int) -> Walk {
  @resume(Walk { at: @turned(from, turn.step), turn, steps })
}

// Carries on until the walk has no steps left, or has come to an open side.
pub fn Mesh.resume(self, walk: Walk) -> Walk {
  var at = walk.at, steps = walk.steps
  while steps > 0 and @twin(at) is some(entered) {
    at = @turned(entered, walk.turn.step)
    steps -= 1
  }

  Walk { ..walk, at, steps }
}

// Counts the cells around one of a side's corners, or returns none if that corner isn't finished.
pub fn Mesh.cells_around(self, side: Side, turn: Turn) -> Int? {
  var at = side, count = 0
  loop {
    at = try @twin(@turned(at, turn.step))
    count += 1
    if at == side { return count }
  }
}
