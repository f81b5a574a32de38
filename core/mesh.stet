// Records which edges are glued together. It doesn't decide which ones should be.

// Cells are numbered from 0, in the order that they were grown.
pub type Cell { pub readonly number: Size }

pub Cell is Equal
pub Cell is Ordered

pub Cell is Shown {
  fn text(self) -> Text { "#{@number}" }
}

pub const origin = Cell { number: 0 }

// An edge, as seen from one of its two cells. A cell's edges are numbered counterclockwise from 0.
pub data Side { cell: Cell, edge: Int }

// A way to turn inside a cell. Each way also picks one of a side's two corners: the one that the
// side shares with the next edge in that direction.
pub table Turn     | step: Int {
  clockwise        | -1
  counterclockwise | 1
}

// A walk around one corner, which still has to cross `steps` edges, starting with `at`.
pub data Walk { at: Side, turn: Turn, steps: Int }

const open = -1

// `twins` has a slot for each side of each cell, which holds the slot that it's glued to.
pub type Mesh { pub readonly sides: Int, pub readonly size: Size, twins: List<Int> }
  where sides >= 3
  claim @twins.size == @size * @sides
  claim every slot, twin in @twins {
    twin == open or (0 <= twin < @twins.size and @twins[twin] == slot)
  }

// Whether this mesh has all the cells of an earlier one, and all of its gluings.
pub spec fn Mesh.extends(self, earlier: Mesh) -> Bool {
  @sides == earlier.sides
    and @size >= earlier.size
    and @twins.size >= earlier.twins.size
    and every slot, twin in earlier.twins { twin == open or @twins[slot] == twin }
}

pub spec fn Mesh.joins(self, a: Side, b: Side) -> Bool {
  a.cell.number < @size
    and 0 <= a.edge < @sides
    and b.cell.number < @size
    and 0 <= b.edge < @sides
    and @twins.get(a.cell.number * @sides + a.edge) == b.cell.number * @sides + b.edge
}

pub spec fn Mesh.leads(self, from: Cell, edge: Int, to: Cell) -> Bool {
  from.number < @size
    and 0 <= edge < @sides
    and @twins.get(from.number * @sides + edge) is some(twin)
    and to.number * @sides <= twin < to.number * @sides + @sides
}

// Returns a mesh that has just the origin.
pub fn Mesh.new(sides: Int) -> Mesh { Mesh { sides, size: 1, twins: List.filled(sides, open) } }

pub fn Mesh.has(self, side: Side) -> Bool { side.cell.number < @size and 0 <= side.edge < @sides }

// Adds a cell whose sides are all open.
pub fn Mesh.add_cell(edit self) -> Cell {
  claim @extends(old self)

  @twins.grow_by(@sides, open)
  @size += 1
  Cell { number: @size - 1 }
}

// Returns the side that this one is glued to, or none if it's still open.
pub fn Mesh.twin(self, side: Side) -> Side? {
  require @has(side)
  claim if result is some(other) { @joins(side, other) and @joins(other, side) }
  claim every other: Side {
    if @joins(side, other) { result == other }
  }

  slot = @twins[@slot(side)]
  if slot == open { return none }
  Side { cell: Cell { number: slot / @sides }, edge: slot % @sides }
}

pub fn Mesh.glue(edit self, a: Side, b: Side) {
  require a.cell != b.cell, @twin(a) is none, @twin(b) is none
  claim @extends(old self)

  (first, second) = (@slot(a), @slot(b))
  @twins[first] = second
  @twins[second] = first
}

fn Mesh.slot(self, side: Side) -> Int { side.cell.number * @sides + side.edge }

// Returns the side that's `edges` further counterclockwise in the same cell.
pub fn Mesh.turned(self, side: Side, edges: Int) -> Side {
  Side { ..side, edge: (side.edge + edges % @sides).floor_mod(@sides) }
}

// Walks around one of a side's corners, away from that side, as far as the glued edges allow.
pub fn Mesh.walk_around(self, from: Side, turn: Turn, steps: Int) -> Walk {
  @resume(Walk { at: @turned(from, turn.step), turn, steps })
}

// Carries on until the walk has no steps left, or has come to an open side.
pub fn Mesh.resume(self, walk: Walk) -> Walk {
  var at = walk.at, steps = walk.steps
  while steps > 0 and @twin(at) is some(entered) {
    at = @turned(entered, walk.turn.step)
    steps -= 1
  }

  Walk { ..walk, at, steps }
}

// Counts the cells around one of a side's corners, or returns none if that corner isn't finished.
pub fn Mesh.cells_around(self, side: Side, turn: Turn) -> Int? {
  var at = side, count = 0
  loop {
    at = try @twin(@turned(at, turn.step))
    count += 1
    if at == side { return count }
  }
}
