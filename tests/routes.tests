import tilings { Cell, Route, Tiling, origin }
import ./helpers/model { Model }
import ./helpers/inputs { wander }

// Expects a route that really leads from one cell to the other, and returns its number of steps.
fn steps_between(edit tiling: Tiling, from: Cell, to: Cell) -> Int {
  distance = tiling.distance(from, to)
  route = tiling.route(from, to)
  expect route.cells.first() == from and route.cells.last() == to
  expect route.edges.size == distance and route.cells.size == distance + 1
  for i, edge in route.edges {
    expect tiling.neighbor(route.cells[i], edge) == route.cells[i + 1]
  }

  distance
}

test "the route from a cell to itself has no steps" {
  var tiling = Tiling(7, 3)
  cell = tiling.neighbor(origin, 2)
  expect tiling.route(cell, cell) == Route { cells: [cell], edges: [] }
}

test "a route is as short as the model's search finds" (turns: List<u8>, pick: u16) {
  (sides, meeting) = (each(3..=7), each(3..=7))
  var tiling = Tiling(sides, meeting)
  from = wander(edit tiling, origin, turns)
  for distance, walks in Model(sides, meeting).rings(if sides == 3 { 7 } else { 3 }) {
    to = wander(edit tiling, from, walks[Int(pick) % walks.size])
    expect steps_between(edit tiling, from, to) == distance
    expect steps_between(edit tiling, to, from) == distance
  }
}

test "among squares, the distance is the sum of the two offsets" (turns: List<u8>) {
  var tiling = Tiling(4, 4), x = 0, y = 0, heading = (1, 0)
  for turn in turns {
    for _ in 0..turn % 4 { heading = (-heading.1, heading.0) }
    x += heading.0
    y += heading.1
    heading = (-heading.0, -heading.1)
  }

  from = wander(edit tiling, origin, [0, 2, 2, 1, 2])
  to = wander(edit tiling, from, turns)
  expect steps_between(edit tiling, from, to) == x.abs() + y.abs()
}

// If a cell's neighbors are never more than 1 nearer, and one of them is, the distance is right.
test "far from a cell, each step changes the distance by at most 1" (a: List<u8>, b: List<u8>) {
  (sides, meeting) = each((7, 3), (3, 7), (5, 4), (4, 5), (5, 5), (6, 3), (3, 6))
  var tiling = Tiling(sides, meeting)
  from = wander(edit tiling, origin, a)
  to = wander(edit tiling, origin, b)
  distance = steps_between(edit tiling, from, to)
  changes = tiling.neighbors(to).map(neighbor => tiling.distance(from, neighbor) - distance)
  expect changes.all(change => change.abs() <= 1) and changes.has(-1) == (from != to)
}

test "a route of thousands of steps needs no search" {
  var tiling = Tiling(8, 3)
  straight = List.filled(2000, u8(4))
  east = wander(edit tiling, origin, straight)
  west = wander(edit tiling, origin, [0] + straight)
  expect steps_between(edit tiling, east, west) == 4001 and tiling.size() == 4002
}

// Most of these shapes have several shortest routes to a cell that's a few steps away.
test "the choice of route doesn't depend on what's grown or attached" (a: List<u8>, b: List<u8>) {
  (sides, meeting) = (each(3..=6), each(3..=6))
  var bare = Tiling(sides, meeting), full = Tiling<Text>(sides, meeting)
  from = wander(edit bare, origin, a)
  to = wander(edit bare, from, b.first_items(12))
  edges = bare.route(from, to).edges

  // This tiling grows from the other end, so its cells have other numbers, and it has many more.
  end = try full.cell_at(bare.address(to))
  for cell in full.rings(end, 3).flat_map(ring => ring) { full.set(cell, "wall") }
  start = try full.cell_at(bare.address(from))
  expect full.route(start, end).edges == edges

  // Finding a route may grow the tiling too.
  expect bare.route(from, to).edges == edges
}
