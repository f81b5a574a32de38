// Laws about several calls. This file is only here for its proofs, and users can't import it.

import ./core/corners
import ./core/grid
import ./core/mesh { Turn, leads_across }
import ./tilings { Cell, Point, Side, Tiling, View }

// Each of the calls that can change a tiling.
pub type Call =
  | cross(Side)
  | neighbor(Cell, Int)
  | neighbors(Cell)
  | ring(Cell, Size)
  | rings(Cell, Size)
  | route(Cell, Cell)
  | cell_at(List<Int>)
  | outlines(View, Size)
  | outlines_within(View, F64)
  | outline(View, Cell)
  | panned(View, Int)
  | cell_under(View, Point)
  | dragged(View, Point, Point)
  | set(Cell, Text)
  | remove(Cell)

// Whatever happens after an edge is crossed, crossing back returns to the same side of the same
// cell, and crossing it again leads where it did before.
pub fn crossing_back_returns(edit tiling: Tiling<Text>, side: Side, calls: [Call]) -> Bool {
  claim result

  entered = tiling.cross(side)
  for call in calls {
    invariant tiling.joins(side, entered) and tiling.joins(entered, side)

    make(edit tiling, call)
  }

  tiling.cross(entered) == side and tiling.cross(side) == entered
}

// Walks around one of a side's corners until it's back at that side, and counts the cells. That's
// the requested number, in either direction and whatever has been grown before.
pub fn count_cells_at_corner(edit tiling: Tiling<Text>, start: Side, turn: Turn) -> Int {
  claim result == (old tiling).shape().meeting

  var side = start, count = 0
  loop {
    invariant tiling.shape() == (old tiling).shape() and count >= 0
    invariant tiling.grown().mesh.around(start, turn, count) == side
    invariant every steps in 1..=count {
      tiling.grown().mesh.around(start, turn, steps) is some(via) and via != start
    }

    spec before = tiling.grown().mesh
    side = tiling.cross(tiling.turned(side, turn.step))
    prove every steps in 0..=count {
      tiling.grown().mesh.around(start, turn, steps) == before.around(start, turn, steps)
    } by {
      corners.walk_is_kept(before, tiling.grown().mesh, start, turn, steps)
    }

    count += 1
    prove tiling.grown().mesh.around(start, turn, count) == side
    if side == start { return count }
  }
}

// Takes as many steps around a corner as it should have cells. That comes back to the same side of
// the same cell, so no place is grown a second time by going around the other way.
pub fn walk_around_corner(edit tiling: Tiling<Text>, start: Side, turn: Turn) -> Side {
  claim if (old tiling).geometry() != :spherical { result == start }

  var side = start
  for steps in 0..tiling.shape().meeting {
    invariant tiling.shape() == (old tiling).shape()
    invariant tiling.grown().mesh.around(start, turn, steps) == side
    invariant steps == 0 or tiling.grown().mesh.has(start)

    spec before = tiling.grown().mesh
    side = tiling.cross(tiling.turned(side, turn.step))
    proof corners.walk_is_kept(before, tiling.grown().mesh, start, turn, steps)
  }

  proof if tiling.geometry() != :spherical { grid.walk_comes_back(tiling.grown(), start, turn) }
  side
}

// Every cell has a neighbor that's further from the origin, so only a sphere can close up.
pub fn has_further_neighbor(edit tiling: Tiling<Text>, cell: Cell) -> Bool {
  claim if (old tiling).geometry() != :spherical { result }

  neighbors = tiling.neighbors(cell)
  steps = tiling.address(cell).size
  proof if tiling.geometry() != :spherical {
    out = tiling.grown().way_out(cell)
    grid.rings_are_distances(tiling.grown(), out)
    leads_across(tiling.grown().mesh, cell, out.edge, neighbors[out.edge])
  }

  for neighbor in neighbors {
    if tiling.address(neighbor).size == steps + 1 { return true }
  }

  false
}

fn make(edit tiling: Tiling<Text>, call: Call) {
  match call {
    :cross(side) => _ = tiling.cross(side)
    :neighbor(cell, edge) => _ = tiling.neighbor(cell, edge)
    :neighbors(cell) => _ = tiling.neighbors(cell)
    :ring(center, distance) => _ = tiling.ring(center, distance)
    :rings(center, radius) => _ = tiling.rings(center, radius)
    :route(from, to) => _ = tiling.route(from, to)
    :cell_at(address) => _ = tiling.cell_at(address)
    :outlines(view, radius) => _ = tiling.outlines(view, radius)
    :outlines_within(view, radius) => _ = tiling.outlines_within(view, radius) catch _ {}
    :outline(view, cell) => _ = tiling.outline(view, cell)
    :panned(view, edge) => _ = tiling.panned(view, edge)
    :cell_under(view, point) => _ = tiling.cell_under(view, point)
    :dragged(view, from, to) => _ = tiling.dragged(view, from, to)
    :set(cell, value) => tiling.set(cell, value)
    :remove(cell) => _ = tiling.remove(cell)
  }
}
