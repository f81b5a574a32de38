// Records which edges are glued together. It doesn't decide which ones should be.

// Cells are numbered from 0, in the order that they were grown.
pub type Cell { pub readonly number: Size }

pub Cell is Equal
pub Cell is Ordered

pub Cell is Shown {
  fn text(self) -> Text { "#{@number}" }
}

pub const origin = Cell { number: 0 }

// An edge, as seen from one of its two cells. A cell's edges are numbered counterclockwise from 0.
pub data Side { cell: Cell, edge: Int }

// A way to turn inside a cell. Each way also picks one of a side's two corners: the one that the
// side shares with the next edge in that direction.
pub table Turn     | step: Int {
  clockwise        | -1
  counterclockwise | 1
}

pub spec fn Turn.opposite(self) -> Turn {
  if self == :clockwise { :counterclockwise } else { :clockwise }
}

// A walk around one corner, which still has to cross `steps` edges, starting with `at`.
pub data Walk { at: Side, turn: Turn, steps: Int }

const open = -1

// `twins` has a slot for each side of each cell, which holds the slot that it's glued to.
pub type Mesh { pub readonly sides: Int, pub readonly size: Size, twins: List<Int> }
  where sides >= 3
  claim @size >= 1 and @twins.size == @size * @sides
  claim every slot, twin in @twins {
    twin == open or (0 <= twin < @twins.size and @twins[twin] == slot)
  }

// Whether this mesh has all the cells of an earlier one, and all of its gluings.
pub spec fn Mesh.extends(self, earlier: Mesh) -> Bool {
  @sides == earlier.sides
    and @size >= earlier.size
    and @twins.size >= earlier.twins.size
    and every slot, twin in earlier.twins { twin == open or @twins[slot] == twin }
}

pub spec fn Mesh.joins(self, a: Side, b: Side) -> Bool {
  a.cell.number < @size
    and 0 <= a.edge < @sides
    and b.cell.number < @size
    and 0 <= b.edge < @sides
    and @twins.get(a.cell.number * @sides + a.edge) == b.cell.number * @sides + b.edge
}

pub spec fn Mesh.leads(self, from: Cell, edge: Int, to: Cell) -> Bool {
  from.number < @size
    and 0 <= edge < @sides
    and @twins.get(from.number * @sides + edge) is some(twin)
    and to.number * @sides <= twin < to.number * @sides + @sides
}

// The side that this one is glued to, if it's glued.
pub spec fn Mesh.across(self, side: Side) -> Side? {
  opaque

  claim if result is some(other) { @has(side) and @has(other) }

  if not @has(side) { return none }
  slot = @twins[side.cell.number * @sides + side.edge]
  if slot == open { return none }
  Side { cell: Cell { number: slot / @sides }, edge: slot % @sides }
}

// The next side of the same cell.
pub spec fn Mesh.beside(self, side: Side, turn: Turn) -> Side {
  edge = match turn {
    :clockwise => if side.edge <= 0 { @sides - 1 } else { side.edge - 1 }
    :counterclockwise => if side.edge >= @sides - 1 { 0 } else { side.edge + 1 }
  }

  Side { ..side, edge }
}

// Where some steps around a corner lead, unless they come to an open side. Each step turns to the
// next side and crosses it.
pub spec fn Mesh.around(self, from: Side, turn: Turn, steps: Int) -> Side? {
  claim if result is some(end) and (steps >= 1 or @has(from)) { @has(end) }

  if steps <= 0 { return from }
  @across(@beside(try @around(from, turn, steps - 1), turn))
}

// Whether `next` is the side that a walk around a corner comes to after that many steps.
pub spec fn Mesh.reaches(self, from: Side, turn: Turn, steps: Int, next: Side) -> Bool {
  @around(from, turn, steps) is some(end) and @beside(end, turn) == next
}

// Whether a corner is finished, and has exactly that many cells.
pub spec fn Mesh.has_cells(self, side: Side, turn: Turn, count: Int) -> Bool {
  count >= 1
    and @around(side, turn, count) == side
    and every steps in 1..count { @around(side, turn, steps) != side }
}

// Where the first `steps` of some edges lead from the origin, unless they come to an open side.
pub spec fn Mesh.along(self, edges: [Int], steps: Int) -> Cell? {
  if steps <= 0 { return origin }
  @across(Side { cell: try @along(edges, steps - 1), edge: try edges.get(steps - 1) })?.cell
}

// Returns a mesh that has just the origin.
pub fn Mesh.new(sides: Int) -> Mesh {
  claim result.sides == sides and result.size == 1
  claim every side: Side { result.across(side) is none }

  Mesh { sides, size: 1, twins: List.filled(sides, open) }
}

// Crossing an edge and crossing back returns to the same side.
pub proof fn crosses_back(mesh: Mesh, side: Side) {
  claim if mesh.across(side) is some(other) { mesh.across(other) == side }
}

pub proof fn leads_across(mesh: Mesh, from: Cell, edge: Int, to: Cell) {
  require mesh.leads(from, edge, to)
  claim mesh.across(Side { cell: from, edge }) is some(entered) and entered.cell == to
}

// Growth doesn't change where some edges lead.
pub proof fn path_is_kept(earlier: Mesh, later: Mesh, edges: [Int], steps: Int) {
  require later.extends(earlier)
  claim if earlier.along(edges, steps) is some(end) { later.along(edges, steps) == end }

  if steps > 0 { path_is_kept(earlier, later, edges, steps - 1) }
}

pub fn Mesh.has(self, side: Side) -> Bool { side.cell.number < @size and 0 <= side.edge < @sides }

// Adds a cell whose sides are all open.
pub fn Mesh.add_cell(edit self) -> Cell {
  claim @extends(old self)
  claim result.number == old @size and @size == old @size + 1
  claim every side: Side { @across(side) == (old self).across(side) }

  @twins.grow_by(@sides, open)
  @size += 1
  Cell { number: @size - 1 }
}

// Returns the side that this one is glued to, or none if it's still open.
pub fn Mesh.twin(self, side: Side) -> Side? {
  require @has(side)
  claim result == @across(side)
  claim if result is some(other) { @joins(side, other) and @joins(other, side) }
  claim every other: Side {
    if @joins(side, other) { result == other }
  }

  slot = @twins[@slot(side)]
  if slot == open { return none }
  Side { cell: Cell { number: slot / @sides }, edge: slot % @sides }
}

pub fn Mesh.glue(edit self, a: Side, b: Side) {
  require a.cell != b.cell, @twin(a) is none, @twin(b) is none
  claim @extends(old self)
  claim @across(a) == b and @across(b) == a
  claim every side: Side {
    side == a or side == b or @across(side) == (old self).across(side)
  }

  (first, second) = (@slot(a), @slot(b))
  @twins[first] = second
  @twins[second] = first
}

fn Mesh.slot(self, side: Side) -> Int { side.cell.number * @sides + side.edge }

// Returns the side that's `edges` further counterclockwise in the same cell.
pub fn Mesh.turned(self, side: Side, edges: Int) -> Side {
  claim if @has(side) and edges == 1 { result == @beside(side, :counterclockwise) }
  claim if @has(side) and edges == -1 { result == @beside(side, :clockwise) }

  Side { ..side, edge: (side.edge + edges % @sides).floor_mod(@sides) }
}

// Walks around one of a side's corners, away from that side, as far as the glued edges allow.
pub fn Mesh.walk_around(self, from: Side, turn: Turn, steps: Int) -> Walk {
  claim if steps >= 0 { result.steps >= 0 }
  claim if @has(from) and result.steps == 0 { @reaches(from, turn, steps, result.at) }

  @resume(Walk { at: @turned(from, turn.step), turn, steps })
}

// Carries on until the walk has no steps left, or has come to an open side.
pub fn Mesh.resume(self, walk: Walk) -> Walk {
  spec from = @beside(walk.at, walk.turn.opposite())

  claim if walk.steps >= 0 { result.steps >= 0 }
  claim if result.steps > 0 { @has(result.at) and @across(result.at) is none }
  claim if @has(walk.at) {
    @reaches(from, walk.turn, walk.steps - result.steps, result.at)
  }

  var at = walk.at, steps = walk.steps
  while steps > 0 and @twin(at) is some(entered) {
    at = @turned(entered, walk.turn.step)
    steps -= 1
  }

  Walk { ..walk, at, steps }
}

// Counts the cells around one of a side's corners, or returns none if that corner isn't finished.
pub fn Mesh.cells_around(self, side: Side, turn: Turn) -> Int? {
  require @has(side)
  claim if result is some(count) { @has_cells(side, turn, count) }
  claim every steps: Int {
    if steps >= 1 and @around(side, turn, steps) == side { result is not none }
  }

  var at = side, count = 0
  loop {
    invariant count >= 0 and @has(at) and @around(side, turn, count) == at
    invariant every steps in 1..=count { @around(side, turn, steps) != side }

    at = try @twin(@turned(at, turn.step))
    count += 1
    if at == side { return count }
  }
}
