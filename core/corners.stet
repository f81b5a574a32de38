// Keeps the rule that every finished corner has exactly the requested number of cells.

import ./mesh { Mesh, Side, Turn, crosses_back }

part proofs/corners

// Whether every walk around a corner that comes back does so first after `meeting` steps.
pub spec fn are_exact(mesh: Mesh, meeting: Int) -> Bool {
  opaque

  every side: Side {
    every turn: Turn {
      every steps: Int {
        if steps >= 1 and mesh.around(side, turn, steps) == side {
          mesh.has_cells(side, turn, meeting)
        }
      }
    }
  }
}

// Whether `later` differs from `earlier` just in that two open sides are glued.
pub spec fn adds_gluing(earlier: Mesh, later: Mesh, a: Side, b: Side) -> Bool {
  later.extends(earlier)
    and later.size == earlier.size
    and earlier.across(a) is none
    and earlier.across(b) is none
    and later.across(a) == b
    and later.across(b) == a
    and every side: Side {
      side == a or side == b or later.across(side) == earlier.across(side)
    }
}

// Glues two sides, and checks any corner that this finishes.
pub fn glue(edit mesh: Mesh, a: Side, b: Side, meeting: Int) {
  claim adds_gluing(old mesh, mesh, a, b)
  claim if are_exact(old mesh, meeting) { are_exact(mesh, meeting) }

  spec before = mesh
  mesh.glue(a, b)
  for turn in Turn.all {
    if mesh.cells_around(a, turn) is some(count) and count != meeting {
      panic("a corner was finished with the wrong number of cells")
    }
  }

  proof if are_exact(before, meeting) { gluing_is_checked(before, mesh, a, b, meeting) }
}
