import ./shape { Shape }

// Finding a route or a distance grows a scratch grid, so its size is a measure of the work.
fn work_between(grid: Grid, from: Cell, to: Cell) -> Size { recentered(grid, from, to).0.mesh.size }

test "far along a row of squares, the distance to each neighbor takes one step's work" {
  var grid = Grid(Shape(4, 4))
  cell = try follow(edit grid, origin, List.filled(1000, 2)).cells.last()
  for edge in 0..4 {
    neighbor = grid.cross(Side { cell, edge }).cell
    expect work_between(grid, cell, neighbor) == 2
  }
}
