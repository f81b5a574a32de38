// Proves that counting never lets a corner overfill, in the plane and the hyperbolic plane.
//
// A cell's Place says where the cell stands around each of its corners. Those positions rise by 2
// with each step around a corner, so they have to start again before `meeting` steps are up. They
// only do that at a gluing which has finished the corner. The same positions say how the ring
// changes around a corner, which shows that a cell's ring is its distance from the origin.

part of grid

// Where a cell stands around one of a side's corners, for a walk that turns that way. The walk
// passes the corner's innermost point at 0, and its outermost at `meeting`.
spec fn Place.position(self, shape: Shape, edge: Int, turn: Turn) -> Int {
  // Corner n is between edges n and n + 1.
  corner = if turn == :counterclockwise {
    edge
  } else if edge > 0 {
    edge - 1
  } else {
    shape.sides - 1
  }

  if corner < @parents - 1 { return shape.meeting }

  position = if corner == @parents - 1 {
    @flank_after - 1
  } else if corner == shape.sides - 1 {
    1 - @flank_before
  } else if corner == @parents and @flank_after == shape.meeting {
    1
  } else if corner == shape.sides - 2 and @flank_before == shape.meeting {
    -1
  } else {
    0
  }

  if turn == :counterclockwise { position } else { -position }
}

// Limits on the Places that occur. They rule out a side that both of its corners would glue, which
// only the far side of a sphere has.
spec fn Place.is_possible(self, shape: Shape) -> Bool {
  (low, high) = (min(@flank_before, @flank_after), max(@flank_before, @flank_after))
  if @parents == 0 { return low == 1 and high == 1 }
  if low < 3 or high > shape.meeting { return false }

  // Only a corner with an odd number of cells has siblings.
  if shape.meeting % 2 == 0 and (low % 2 == 0 or high % 2 == 0) { return false }
  if @parents == 1 { shape.sides > 3 or low <= 6 } else { @parents == 2 and high <= 4 }
}

spec fn position_of(shape: Shape, places: [Place], side: Side, turn: Turn) -> Int {
  place = places.get(side.cell.number) else return 0
  place.position(shape, side.edge, turn)
}

spec fn ring_in(places: [Place], cell: Cell) -> Int { places.get(cell.number)?.ring else 0 }

// How far a corner's innermost point is from the origin, in half rings, as one of its cells sees
// it.
spec fn depth_of(shape: Shape, places: [Place], side: Side, turn: Turn) -> Int {
  2 * ring_in(places, side.cell) - position_of(shape, places, side, turn).abs()
}

// Whether a step around a corner keeps its depth, and either raises the position by 2 or starts
// again at a finished corner.
spec fn step_agrees(shape: Shape, mesh: Mesh, places: [Place], side: Side, turn: Turn) -> Bool {
  next = mesh.across(mesh.beside(side, turn)) else return true
  rise = position_of(shape, places, next, turn) - position_of(shape, places, side, turn)
  if depth_of(shape, places, next, turn) != depth_of(shape, places, side, turn) { return false }
  rise == 2 or (rise == 2 - 2 * shape.meeting and mesh.around(side, turn, shape.meeting) == side)
}

// Whether each Place is possible, each cell is glued to its parents, and each step agrees.
spec fn counts_agree(shape: Shape, mesh: Mesh, places: [Place]) -> Bool {
  places.size == mesh.size
    and mesh.sides == shape.sides
    and (every place in places { place.is_possible(shape) })
    and (every number, place in places { (place.parents == 0) == (number == 0) })
    and ring_in(places, origin) == 0
    and (every side: Side {
      if mesh.has(side) and side.edge < places[side.cell.number].parents {
        mesh.across(side) is not none
      }
    })
    and every side: Side {
      every turn: Turn {
        if mesh.has(side) { step_agrees(shape, mesh, places, side, turn) }
      }
    }
}

spec fn Grid.position(self, side: Side, turn: Turn) -> Int {
  position_of(@shape, @places, side, turn)
}

// Whether a side leads to a child.
spec fn Grid.leads_out(self, side: Side) -> Bool {
  @mesh.has(side)
    and 1 - @shape.meeting < @position(side, :clockwise) <= 0
    and 1 - @shape.meeting < @position(side, :counterclockwise) <= 0
}

// Whether a side's child is shared with the cell on the other flank of this corner.
spec fn Grid.is_shared(self, side: Side, turn: Turn) -> Bool {
  @position(side, turn) == 2 - @shape.meeting
}

// Whether these sides lead to one child, in the order of its edges.
spec fn Grid.is_run(self, parents: [Side]) -> Bool {
  1 <= parents.size <= 2
    and (every parent in parents { @leads_out(parent) })
    and (parents.size == 1 or @are_partners(parents[0], parents[1], :clockwise))
}

// Whether two sides are the ends of a corner that lacks one cell, which is their only shared child.
spec fn Grid.are_partners(self, a: Side, b: Side, turn: Turn) -> Bool {
  @is_shared(a, turn)
    and @is_shared(b, turn.opposite())
    and ring_in(@places, a.cell) == ring_in(@places, b.cell)
    and not @is_shared(a, turn.opposite())
    and not @is_shared(b, turn)
    and @mesh.reaches(a, turn, @shape.meeting - 2, b)
    and @mesh.reaches(b, turn.opposite(), @shape.meeting - 2, a)
}

// Whether these are all of a child's parents.
spec fn Grid.are_parents(self, parents: [Side]) -> Bool {
  @is_run(parents)
    and not @is_shared(parents[0], :counterclockwise)
    and not @is_shared(parents[parents.size - 1], :clockwise)
}

// What `plan_child` has found after it has looked in that many directions.
spec fn Grid.has_searched(self, side: Side, parents: [Side], directions: Int) -> Bool {
  if directions == 0 { return parents == [side] and @leads_out(side) }
  if directions >= 2 { return @are_parents(parents) }
  @is_searching(side, parents, :counterclockwise, side)
}

// What it has found while it's looking in one direction, and has got as far as `parent`.
spec fn Grid.is_searching(self, side: Side, parents: [Side], turn: Turn, parent: Side) -> Bool {
  @is_run(parents) and match turn {
    :clockwise => parents[0] == side and parents[parents.size - 1] == parent
    :counterclockwise =>
      parents[0] == parent and not @is_shared(parents[parents.size - 1], :clockwise)
  }
}

// Whether two sides are the ends of a corner that's full.
spec fn Grid.are_siblings(self, a: Side, b: Side) -> Bool {
  @mesh.has(a) and any turn: Turn {
    @position(a, turn) == 1 - @shape.meeting and @mesh.reaches(a, turn, @shape.meeting - 1, b)
  }
}

// Whether `later` differs from `earlier` just in a new cell that's glued to these parents.
spec fn adds_child(earlier: Mesh, later: Mesh, cell: Cell, parents: [Side]) -> Bool {
  cell.number == earlier.size
    and later.size == earlier.size + 1
    and later.extends(earlier)
    and (every edge, parent in parents {
      later.across(Side { cell, edge }) == parent and later.across(parent) == Side { cell, edge }
    })
    and every side: Side {
      (side.cell == cell and 0 <= side.edge < parents.size)
        or side == parents.first()
        or side == parents.last()
        or later.across(side) == earlier.across(side)
    }
}

proof fn walk_agrees(grid: Grid, from: Side, turn: Turn, steps: Int, end: Side) {
  require is_endless(grid.shape), grid.mesh.has(from), 0 <= steps <= grid.shape.meeting
  require grid.mesh.around(from, turn, steps) == end

  spec rise = grid.position(end, turn) - grid.position(from, turn)
  claim rise == 2 * steps
    or (rise == 2 * (steps - grid.shape.meeting)
      and grid.mesh.around(end, turn, grid.shape.meeting) == end)
  claim depth_of(grid.shape, grid.places, end, turn)
    == depth_of(grid.shape, grid.places, from, turn)

  if steps > 0 and grid.mesh.around(from, turn, steps - 1) is some(before) {
    walk_agrees(grid, from, turn, steps - 1, before)
    prove step_agrees(grid.shape, grid.mesh, grid.places, before, turn)
    corners.loop_shifts(grid.mesh, before, turn, grid.shape.meeting, 1, end)
  }
}

// After `meeting` steps around a corner, a walk is back where it started, and not in a second copy
// of that cell.
pub proof fn walk_comes_back(grid: Grid, from: Side, turn: Turn) {
  require is_endless(grid.shape), grid.mesh.has(from)
  claim if grid.mesh.around(from, turn, grid.shape.meeting) is some(end) { end == from }

  if grid.mesh.around(from, turn, grid.shape.meeting) is some(end) {
    walk_agrees(grid, from, turn, grid.shape.meeting, end)
    corners.walk_reverses(grid.mesh, from, turn, grid.shape.meeting, end)
    corners.walk_reverses(grid.mesh, end, turn, grid.shape.meeting, end)
  }
}

// The first of a cell's sides that leads to a child.
pub spec fn Grid.way_out(self, cell: Cell) -> Side {
  place = @places.get(cell.number) else return Side { cell, edge: 0 }
  Side {
    cell,
    edge: min(place.parents, 2) + if place.flank_after == @shape.meeting { 1 } else { 0 },
  }
}

// A step changes the ring by at most 1, and each cell has a way in and a way out.
pub proof fn rings_are_distances(grid: Grid, side: Side) {
  require is_endless(grid.shape), grid.mesh.has(side)
  claim grid.mesh.has(grid.way_out(side.cell))
  claim if grid.mesh.across(side) is some(next) {
    rise = grid.ring_of(next.cell) - grid.ring_of(side.cell)
    -1 <= rise <= 1
      and (rise == -1 or side.edge != 0 or side.cell == origin)
      and (rise == 1 or side != grid.way_out(side.cell))
  }

  prove crossing_agrees(grid.shape, grid.mesh, grid.places, side)
}

proof fn finds_other_parent(grid: Grid, parent: Side, turn: Turn, other: Side) {
  require is_endless(grid.shape), grid.leads_out(parent), grid.is_shared(parent, turn)
  require grid.mesh.reaches(parent, turn, grid.shape.meeting - 2, other)
  claim grid.leads_out(other) and grid.are_partners(parent, other, turn)

  if grid.mesh.around(parent, turn, grid.shape.meeting - 2) is some(end) {
    walk_agrees(grid, parent, turn, grid.shape.meeting - 2, end)
    corners.walk_reverses(grid.mesh, parent, turn, grid.shape.meeting - 2, end)
  }
}

// Whether the steps that cross a side agree, at both of its corners.
spec fn crossing_agrees(shape: Shape, mesh: Mesh, places: [Place], side: Side) -> Bool {
  step_agrees(shape, mesh, places, mesh.beside(side, :clockwise), :counterclockwise)
    and step_agrees(shape, mesh, places, mesh.beside(side, :counterclockwise), :clockwise)
}

// After a change, only the sides that it glued need another look.
proof fn new_crossings_suffice(grid: Grid, later: Mesh, places: [Place]) {
  require is_endless(grid.shape), later.extends(grid.mesh)
  require grid.places.is_prefix_of(places)
  require every side: Side {
    if grid.mesh.across(side) is none and later.across(side) is not none {
      crossing_agrees(grid.shape, later, places, side)
    }
  }

  claim every side: Side {
    every turn: Turn {
      if later.has(side) { step_agrees(grid.shape, later, places, side, turn) }
    }
  } by {
    crossed = later.beside(side, turn)
    if later.has(side) and grid.mesh.across(crossed) is not none {
      corners.walk_is_kept(grid.mesh, later, side, turn, grid.shape.meeting)
    } else if later.has(side) and later.across(crossed) is not none {
      prove crossing_agrees(grid.shape, later, places, crossed)
    }
  }
}

// Gluing a walk's start to the side that it has come to finishes the corner, in both directions.
proof fn corner_is_finished(mesh: Mesh, a: Side, b: Side, turn: Turn, meeting: Int) {
  require meeting >= 3, mesh.has(a), mesh.reaches(a, turn, meeting - 1, b), mesh.across(b) == a

  spec before_a = mesh.beside(a, turn)
  spec before_b = mesh.beside(b, turn.opposite())
  claim mesh.around(before_a, turn.opposite(), meeting) == before_a
  claim mesh.around(before_b, turn, meeting) == before_b

  corners.walk_reverses(mesh, a, turn, meeting, a)
  corners.loop_shifts(mesh, a, turn, meeting, meeting - 1, before_b)
}

proof fn siblings_agree(grid: Grid, later: Mesh, a: Side, b: Side) {
  require is_endless(grid.shape), grid.are_siblings(a, b)
  require corners.adds_gluing(grid.mesh, later, a, b)
  claim counts_agree(grid.shape, later, grid.places)

  meeting = grid.shape.meeting
  turn: Turn = if grid.position(a, :clockwise) == 1 - meeting {
    :clockwise
  } else {
    :counterclockwise
  }

  prove grid.position(a, turn) == 1 - meeting and grid.position(a, turn.opposite()) == 1
  prove grid.mesh.reaches(a, turn, meeting - 1, b)
  if grid.mesh.around(a, turn, meeting - 1) is some(end) {
    walk_agrees(grid, a, turn, meeting - 1, end)
    prove grid.position(b, turn.opposite()) == 1 - meeting and grid.position(b, turn) == 1
    corners.walk_is_kept(grid.mesh, later, a, turn, meeting - 1)
    corner_is_finished(later, a, b, turn, meeting)
    prove crossing_agrees(grid.shape, later, grid.places, a)
    prove crossing_agrees(grid.shape, later, grid.places, b)
    new_crossings_suffice(grid, later, grid.places)
  }
}

proof fn child_agrees(grid: Grid, later: Mesh, places: [Place], cell: Cell, parents: [Side]) {
  require is_endless(grid.shape), grid.are_parents(parents)
  require adds_child(grid.mesh, later, cell, parents)
  require places.size == grid.places.size + 1, grid.places.is_prefix_of(places)
  require places[cell.number].ring == ring_in(grid.places, parents[0].cell) + 1
  require places[cell.number].parents == parents.size
  require places[cell.number].flank_before == 3 - grid.position(parents[0], :counterclockwise)
  require places[cell.number].flank_after
    == 3 - grid.position(parents[parents.size - 1], :clockwise)
  claim counts_agree(grid.shape, later, places)

  meeting = grid.shape.meeting
  prove places[cell.number].is_possible(grid.shape)
  if parents.size == 2 {
    (first, second) = (Side { cell, edge: 0 }, Side { cell, edge: 1 })
    corners.walk_is_kept(grid.mesh, later, parents[0], :clockwise, meeting - 2)

    // The child is the one cell that this corner lacked.
    prove later.reaches(parents[0], :clockwise, meeting - 1, first)
    corner_is_finished(later, parents[0], first, :clockwise, meeting)
    corners.walk_reverses(later, second, :clockwise, meeting, second)
  }

  prove every parent in parents { crossing_agrees(grid.shape, later, places, parent) }
  prove every edge in 0..parents.size {
    crossing_agrees(grid.shape, later, places, Side { cell, edge })
  }

  new_crossings_suffice(grid, later, places)
}
