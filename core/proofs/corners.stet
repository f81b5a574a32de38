// Lemmas about walks around corners.

part of corners

pub proof fn walk_is_kept(earlier: Mesh, later: Mesh, from: Side, turn: Turn, steps: Int) {
  require later.extends(earlier)
  claim if earlier.around(from, turn, steps) is some(end) { later.around(from, turn, steps) == end }

  if steps > 0 and earlier.around(from, turn, steps - 1) is some(before) {
    walk_is_kept(earlier, later, from, turn, steps - 1)
  }
}

pub proof fn walk_splits(mesh: Mesh, from: Side, turn: Turn, first: Int, rest: Int) {
  require first >= 0, rest >= 0
  claim mesh.around(from, turn, first + rest)
    == if mesh.around(from, turn, first) is some(via) { mesh.around(via, turn, rest) } else { none }
}

pub proof fn walk_reverses(mesh: Mesh, from: Side, turn: Turn, steps: Int, end: Side) {
  require steps >= 0, mesh.has(from), mesh.around(from, turn, steps) == end
  claim mesh.around(mesh.beside(end, turn), turn.opposite(), steps) == mesh.beside(from, turn)

  if steps > 0 and mesh.around(from, turn, steps - 1) is some(before) {
    walk_reverses(mesh, from, turn, steps - 1, before)
    crosses_back(mesh, mesh.beside(before, turn))
    walk_splits(mesh, mesh.beside(end, turn), turn.opposite(), 1, steps - 1)
  }
}

// A walk that comes back to its start comes back as soon to any side on its way.
pub proof fn loop_shifts(mesh: Mesh, from: Side, turn: Turn, steps: Int, shift: Int, via: Side) {
  require steps >= 0, shift >= 0, mesh.around(from, turn, shift) == via
  claim if mesh.around(from, turn, steps) == from { mesh.around(via, turn, steps) == via }

  walk_splits(mesh, from, turn, steps, shift)
  walk_splits(mesh, from, turn, shift, steps)
}

// Walks around a glued edge's corner, from its two sides, are the same walk in opposite directions.
proof fn loop_reverses(mesh: Mesh, a: Side, b: Side, turn: Turn, steps: Int) {
  require steps >= 1, mesh.across(a) == b, mesh.around(a, turn, steps) == a
  claim mesh.around(b, turn.opposite(), steps) == b

  walk_reverses(mesh, a, turn, steps, a)
  loop_shifts(mesh, mesh.beside(a, turn), turn.opposite(), steps, 1, b)
}

// Whether a corner has `meeting` cells, if it's finished.
spec fn is_exact(mesh: Mesh, side: Side, turn: Turn, meeting: Int) -> Bool {
  every steps: Int {
    if steps >= 1 and mesh.around(side, turn, steps) == side { mesh.has_cells(side, turn, meeting) }
  }
}

proof fn exact_from_other_side(mesh: Mesh, a: Side, b: Side, turn: Turn, meeting: Int) {
  require mesh.across(a) == b, mesh.across(b) == a, is_exact(mesh, a, turn.opposite(), meeting)
  claim is_exact(mesh, b, turn, meeting)

  prove every steps: Int {
    if steps >= 1 {
      (mesh.around(b, turn, steps) == b) == (mesh.around(a, turn.opposite(), steps) == a)
    }
  } by {
    if mesh.around(b, turn, steps) == b { loop_reverses(mesh, b, a, turn, steps) }
    if mesh.around(a, turn.opposite(), steps) == a {
      loop_reverses(mesh, a, b, turn.opposite(), steps)
    }
  }
}

// A finished corner has the same number of cells, whichever of them the count starts from.
proof fn count_shifts(mesh: Mesh, side: Side, turn: Turn, steps: Int, shift: Int, count: Int) {
  require 1 <= shift <= steps <= Int.max_value(), mesh.around(side, turn, steps) == side
  claim if mesh.around(side, turn, shift) is some(via) and is_exact(mesh, via, turn, count) {
    mesh.has_cells(side, turn, count)
  }

  if mesh.around(side, turn, shift) is some(via) and is_exact(mesh, via, turn, count) {
    walk_splits(mesh, side, turn, shift, steps - shift)
    loop_shifts(mesh, side, turn, steps, shift, via)
    loop_shifts(mesh, via, turn, count, steps - shift, side)
    prove every n in 1..count { mesh.around(side, turn, n) != side } by {
      loop_shifts(mesh, side, turn, n, shift, via)
    }
  }
}

// A walk either was possible before a gluing, or crosses the edge that was glued.
proof fn walk_is_old(
  earlier: Mesh,
  later: Mesh,
  a: Side,
  b: Side,
  from: Side,
  turn: Turn,
  steps: Int,
) {
  require adds_gluing(earlier, later, a, b)
  require every n in 1..=steps {
    later.around(from, turn, n) != a and later.around(from, turn, n) != b
  }

  claim earlier.around(from, turn, steps) == later.around(from, turn, steps)

  if steps > 0 { walk_is_old(earlier, later, a, b, from, turn, steps - 1) }
}

// A gluing can only finish the corners at its own two ends.
proof fn gluing_is_checked(earlier: Mesh, later: Mesh, a: Side, b: Side, meeting: Int) {
  require are_exact(earlier, meeting), adds_gluing(earlier, later, a, b)
  require is_exact(later, a, :clockwise, meeting), is_exact(later, a, :counterclockwise, meeting)
  claim are_exact(later, meeting)

  prove every side: Side {
    every turn: Turn {
      every steps: Int {
        if steps >= 1 and later.around(side, turn, steps) == side {
          later.has_cells(side, turn, meeting)
        }
      }
    }
  } by {
    exact_from_other_side(later, a, b, turn, meeting)
    if steps >= 1
        and later.around(side, turn, steps) == side
        and not later.has_cells(side, turn, meeting) {
      prove every n in 1..=steps {
        later.around(side, turn, n) != a and later.around(side, turn, n) != b
      } by {
        count_shifts(later, side, turn, steps, n, meeting)
      }

      walk_is_old(earlier, later, a, b, side, turn, steps)
    }
  }
}

// A new cell has only open sides, so it finishes no corner.
pub proof fn new_cell_finishes_none(earlier: Mesh, later: Mesh, meeting: Int) {
  require are_exact(earlier, meeting), later.sides == earlier.sides
  require every side: Side { later.across(side) == earlier.across(side) }
  claim are_exact(later, meeting)

  prove every side: Side {
    every turn: Turn {
      every steps: Int {
        later.around(side, turn, steps) == earlier.around(side, turn, steps)
      }
    }
  }
}
