import ./shape { Shape }

// Finding a route or a distance grows a scratch grid, so its size is a measure of the work.
fn work_between(grid: Grid, from: Cell, to: Cell) -> Size { recentered(grid, from, to).0.mesh.size }

test "far along a row of squares, the distance to each neighbor takes one step's work" {
  var grid = Grid(Shape(4, 4))
  cell = try follow(edit grid, origin, List.filled(1000, 2)).cells.last()
  for edge in 0..4 {
    neighbor = grid.cross(Side { cell, edge }).cell
    expect work_between(grid, cell, neighbor) == 2
  }
}

type Pattern = List<u8> where 1 <= it.size <= 4
type Hop = List<u8> where it.size <= 3

// Repeating a few turns makes straight lines and zigzags, which lead far out.
test "the work between nearby cells is small, however far out" (pattern: Pattern, hop: Hop) {
  (sides, meeting) = each((4, 4), (6, 3), (3, 6), (7, 3), (8, 3), (3, 7), (5, 4), (4, 5), (5, 5))
  var grid = Grid(Shape(sides, meeting))
  turns = List.filled_by(120, i => 1 + Int(pattern[i % pattern.size]) % (sides - 1))
  from = try follow(edit grid, origin, turns).cells.last()

  // The hop is made in a copy, so that the cells along it needn't have been grown.
  var other = copy grid
  address = other.address(try follow(edit other, from, hop.map(turn => Int(turn))).cells.last())
  to = try follow(edit grid, origin, address).cells.last()

  // Going back toward the origin would take up to 240 cells for each step of the hop.
  expect work_between(grid, from, to) <= 40 and work_between(grid, to, from) <= 40
}
