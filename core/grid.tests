// A sphere can only be grown in so many ways, so this tries them all.

fn sides_of(grid: Grid, cell: Cell) -> List<Side> {
  List.filled_by(grid.shape.sides, edge => Side { cell, edge })
}

fn whole_sphere(shape: Shape, faces: Int) -> Grid {
  var grid = Grid(shape), cells: List<Cell> = [origin]
  for done in 0..faces {
    for side in sides_of(grid, cells[done]) { _ = cells.push_unique(grid.cross(side).cell) }
  }

  expect grid.mesh.size == faces
  grid
}

// What's been grown of a sphere. `glued` has a bit for each side of the whole one.
data Part { glued: u64, open: List<Side> }

// Expects that a grid is part of the whole sphere, with each place grown at most once.
fn part_of(whole: Grid, grid: Grid) -> Part {
  var part = Part { glued: 0, open: [] }
  var pairs: List<(Cell, Cell)> = [(origin, origin)], done = 0
  while done < pairs.size {
    (cell, face) = pairs[done]
    expect grid.places[cell.number] == whole.places[face.number]
    for side in sides_of(grid, cell) {
      twin = grid.mesh.twin(side) else {
        part.open.push(side)
        continue
      }

      same = whole.mesh.twin(Side { ..side, cell: face }) else panic("a whole sphere is closed")
      expect twin.edge == same.edge
      _ = pairs.push_unique((twin.cell, same.cell))
      part.glued |= u64(1) << (face.number * grid.shape.sides + side.edge)
    }

    done += 1
  }

  // Each cell was paired with just one face, and no two with the same.
  expect pairs.size == grid.mesh.size and Set.of(pairs.map(pair => pair.1)).size == pairs.size
  part
}

test "a sphere closes up the same way in every order of growth" {
  (sides, meeting, faces) = each((3, 3, 4), (4, 3, 6), (3, 4, 8), (5, 3, 12), (3, 5, 20))
  whole = whole_sphere(Shape(sides, meeting), faces)
  var waiting: List<Grid> = [Grid(whole.shape)], seen = Set<u64>(), closed = 0
  while waiting.pop() is some(grid) {
    part = part_of(whole, grid)

    // Grids with the same gluings differ only in their cells' numbers, so one stands for them all.
    if not seen.add(part.glued) { continue }
    if part.open.is_empty() { closed += 1 }
    for side in part.open {
      var next = copy grid
      _ = next.cross(side)
      waiting.push(next)
    }
  }

  expect closed == 1
}
