// Grows a tiling on demand, and decides what to glue by counting cells around corners.
//
// A cell's ring is its distance from the origin. Each of its edges leads to a parent in the ring
// before, to a sibling in the same ring, or to a child in the ring after. A cell is glued to all of
// its parents as it's grown, and that's what keeps a place from being grown twice.
//
// Ring by ring, a corner fills up from its inner side: it starts with one cell, or with two
// siblings, and gains a cell on each flank in every later ring. So the number of cells that a
// corner has, up to a cell's own ring, says what's across that cell's open edge:
// - If the corner is full, it's a sibling, which is found by walking around the corner the long
//   way.
// - If the corner is one short, it's a child that's shared with the cell on the other flank.
// - If neither of the edge's corners is that full, it's a child with no other parent.

import ./corners
import ./mesh { Cell, Mesh, Side, Turn, Walk, origin }
import ./shape { Shape, sphere_cells }

part proofs/grid

// A cell's parents are across its first edges. The two flanks are the corners at the ends of that
// run of edges, and each holds the number of cells that its corner has, up to this cell's ring.
data Place { ring: Size, parents: Size, flank_before: Int, flank_after: Int }

// What has to be done about an open side. Before it can be glued, a walk may need to grow the cells
// that are missing around one of its corners.
type Plan = join_sibling(Side) | add_child(List<Side>) | finish_first(Walk)

pub type Grid { pub readonly shape: Shape, pub readonly mesh: Mesh, places: List<Place> }
  claim @mesh.sides == @shape.sides
  claim @places.size == @mesh.size
  claim corners.are_exact(@mesh, @shape.meeting)
  claim if sphere_cells(@shape.sides, @shape.meeting) is some(all) { @mesh.size <= all }
  // Neighbors agree about how full each of their corners is, so none can overfill.
  claim if is_endless(@shape) { counts_agree(@shape, @mesh, @places) }

// The proofs about counting leave out the five spheres, whose far sides break the pattern.
spec fn is_endless(shape: Shape) -> Bool { shape.geometry() != :spherical }

pub fn Grid.new(shape: Shape) -> Grid {
  first = Place { ring: 0, parents: 0, flank_before: 1, flank_after: 1 }
  Grid { shape, mesh: Mesh(shape.sides), places: [first] }
}

// Returns the side that this one is glued to, and first grows whatever is missing.
pub fn Grid.cross(edit self, side: Side) -> Side {
  claim @mesh.across(side) == result
  claim @mesh.joins(side, result) and @mesh.joins(result, side)
  claim every other: Side {
    if (old @mesh).joins(side, other) { result == other and identical(self, old self) }
  }

  claim @mesh.extends(old @mesh) and (old @places).is_prefix_of(@places)

  if @mesh.twin(side) is some(entered) { return entered }
  @grow_across(side)
  @mesh.twin(side) else panic("growing across a side glues it")
}

// One missing cell can need another, all the way back to the origin. That can be too deep for
// recursion, so the walks that are waiting are kept in a list.
fn Grid.grow_across(edit self, side: Side) {
  claim @mesh.extends(old @mesh) and (old @places).is_prefix_of(@places)

  var waiting: List<Walk> = [Walk { at: side, turn: :clockwise, steps: 1 }]
  while waiting.pop() is some(paused) {
    invariant every walk in waiting { walk.steps >= 0 }

    walk = @mesh.resume(paused)
    if walk.steps == 0 { continue }

    waiting.push(walk)
    match @plan(walk.at) {
      :join_sibling(sibling) => @join_siblings(walk.at, sibling)
      :add_child(parents) => @add_child(parents)
      :finish_first(other) => waiting.push(other)
    }
  }
}

fn Grid.plan(self, side: Side) -> Plan {
  proved require @mesh.has(side) and @mesh.across(side) is none
  claim if result is :finish_first(walk) { walk.steps >= 0 }
  claim if is_endless(@shape) and result is :join_sibling(other) { @are_siblings(side, other) }
  claim if is_endless(@shape) and result is :add_child(parents) { @are_parents(parents) }

  turn = @full_corner(side) else return @plan_child(side)
  walk = @mesh.walk_around(side, turn, @shape.meeting - 1)
  if walk.steps == 0 { :join_sibling(walk.at) } else { :finish_first(walk) }
}

// Finds all the parents of the child that's across a side, in the order of that child's edges.
fn Grid.plan_child(self, side: Side) -> Plan {
  proved require @mesh.has(side) and (not is_endless(@shape) or @leads_out(side))
  claim result is not :join_sibling(_)
  claim if result is :finish_first(walk) { walk.steps >= 0 }
  claim if is_endless(@shape) and result is :add_child(parents) { @are_parents(parents) }

  var parents: List<Side> = [side]
  for done, turn in Turn.all {
    invariant if is_endless(@shape) { @has_searched(side, parents, done) }

    var parent = side
    while @cells_so_far(parent, turn) == @shape.meeting - 1 {
      invariant if is_endless(@shape) { @is_searching(side, parents, turn, parent) }

      walk = @mesh.walk_around(parent, turn, @shape.meeting - 2)
      if walk.steps > 0 { return :finish_first(walk) }

      proof if is_endless(@shape) { finds_other_parent(self, parent, turn, walk.at) }
      parent = walk.at
      if parent == side { return :add_child(@from_least_address(parents)) }
      if turn == :clockwise { parents.push(parent) } else { parents.insert(0, parent) }
    }
  }

  :add_child(parents)
}

// The last cell of a sphere has parents all the way around, so none of them is first. This picks
// one in a way that doesn't depend on the order of growth.
fn Grid.from_least_address(self, parents: [Side]) -> List<Side> {
  first = parents.find_min_by(parent => @address(parent.cell)) else panic("a child has a parent")
  parents[first..] + parents[..first]
}

fn Grid.join_siblings(edit self, a: Side, b: Side) {
  proved require not is_endless(@shape) or @are_siblings(a, b)
  claim @mesh.extends(old @mesh)

  corners.glue(edit @mesh, a, b, @shape.meeting)
  proof if is_endless(@shape) { siblings_agree(old self, @mesh, a, b) }
}

fn Grid.add_child(edit self, parents: [Side]) {
  proved require not is_endless(@shape) or @are_parents(parents)
  claim @mesh.extends(old @mesh) and (old @places).is_prefix_of(@places)

  if @mesh.size == sphere_cells(@shape.sides, @shape.meeting) { panic("a sphere didn't close up") }

  first = parents[0]
  last = parents[parents.size - 1]
  @places.push(Place {
    ring: @ring_of(first.cell) + 1,
    parents: parents.size,
    flank_before: @cells_so_far(first, :counterclockwise) + 2,
    flank_after: @cells_so_far(last, :clockwise) + 2,
  })

  cell = @mesh.add_cell()
  proof corners.new_cell_finishes_none(old @mesh, @mesh, @shape.meeting)
  for edge, parent in parents {
    // The corners stay exact even while the child has only some of its parents.
    invariant @mesh.extends(old @mesh) and corners.are_exact(@mesh, @shape.meeting)
    invariant if is_endless(@shape) { adds_child(old @mesh, @mesh, cell, parents[..edge]) }

    corners.glue(edit @mesh, Side { cell, edge }, parent, @shape.meeting)
  }

  proof if is_endless(@shape) { child_agrees(old self, @mesh, @places, cell, parents) }
}

// Counts the cells that one corner of a side has up to the side's own ring, whether or not they've
// been grown. The side has to lead to a child.
fn Grid.cells_so_far(self, side: Side, turn: Turn) -> Int {
  if @flank(side, turn) is some(count) { return count }
  if @full_corner(@mesh.turned(side, turn.step)) is none { 1 } else { 2 }
}

// Returns the way to a corner that's full in this ring, if the side has one. Just the sides that
// lead to siblings do.
fn Grid.full_corner(self, side: Side) -> Turn? {
  if @flank(side, :clockwise) == @shape.meeting { return :clockwise }
  if @flank(side, :counterclockwise) == @shape.meeting { return :counterclockwise }
  none
}

// Returns the count for one corner of a side, if that corner is a flank.
fn Grid.flank(self, side: Side, turn: Turn) -> Int? {
  place = @places[side.cell.number]
  match turn {
    :clockwise if side.edge == place.parents => place.flank_after
    :counterclockwise if side.edge == @shape.sides - 1 => place.flank_before
    else => none
  }
}

pub fn Grid.ring_of(self, cell: Cell) -> Size { @places[cell.number].ring }

// Returns the side that leads to a cell from its first parent.
pub fn Grid.entrance(self, cell: Cell) -> Side {
  require cell != origin

  @mesh.twin(Side { cell, edge: 0 }) else panic("a cell is glued to its parents as it's grown")
}

// Returns the edges to cross to get from the origin to a cell, by way of its first parents.
pub fn Grid.address(self, cell: Cell) -> List<Int> {
  require cell.number < @mesh.size
  claim if is_endless(@shape) { result.size == @ring_of(cell) }

  var edges = List<Int>(), at = cell
  while at != origin {
    invariant if is_endless(@shape) { edges.size + @ring_of(at) == @ring_of(cell) }

    entrance = @entrance(at)
    proof if is_endless(@shape) { rings_are_distances(self, Side { cell: at, edge: 0 }) }
    edges.push(entrance.edge)
    at = entrance.cell
  }

  edges.reverse()
  edges
}
