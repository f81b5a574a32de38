// Walks around the corner that's counterclockwise of a side, and returns the cells that it visits.
fn cells_at_corner(edit tiling: Tiling, start: Side) -> List<Cell> {
  var cells = List<Cell>(), side = start
  loop {
    side = tiling.cross(tiling.turned(side, 1))
    cells.push(side.cell)
    if side == start { return cells }
  }
}

test "a tiling starts as one cell, and a step grows no more than it needs" {
  var tiling = Tiling(7, 3)
  expect tiling.geometry() == :hyperbolic and tiling.size() == 1
  entered = tiling.cross(Side { cell: origin, edge: 4 })
  expect tiling.size() == 2 and tiling.cross(entered) == Side { cell: origin, edge: 4 }
  expect tiling.neighbors(origin)[4] == entered.cell and tiling.size() == 8
  expect Tiling(7, 2) fails :too_few_meeting(2)
}

fn geometry_of(sides: Int, meeting: Int) -> Geometry { Tiling(sides, meeting).geometry() }

test geometry_of {
  5, 3 => :spherical
  3, 5 => :spherical
  6, 3 => :flat
  4, 4 => :flat
  3, 6 => :flat
  5, 4 => :hyperbolic
  3, 7 => :hyperbolic
}

type Turns = List<u8> where it.size <= 200

test "along any walk, crossing back returns and each corner has its cells" (turns: Turns) {
  var tiling = Tiling(each(3..=8), each(3..=8)), side = Side { cell: origin, edge: 0 }
  for turn in turns {
    left = tiling.turned(side, turn)
    side = tiling.cross(left)
    expect tiling.cross(side) == left

    cells = cells_at_corner(edit tiling, side)
    expect cells.size == tiling.shape().meeting and Set.of(cells).size == cells.size
  }
}

test "a sphere closes up and stops growing" {
  (sides, meeting, faces) = each((3, 3, 4), (4, 3, 6), (3, 4, 8), (5, 3, 12), (3, 5, 20))
  var tiling = Tiling(sides, meeting), found: List<Cell> = [origin]
  for _ in 0..10 {
    for cell in copy found {
      for neighbor in tiling.neighbors(cell) { _ = found.push_unique(neighbor) }
    }
  }

  expect found.size == faces and tiling.size() == faces
}

test "a corner may have a great many cells" {
  var tiling = Tiling(3, each(20_000, 20_001))
  expect cells_at_corner(edit tiling, Side { cell: origin, edge: 0 }).size == tiling.shape().meeting
  expect tiling.size() == tiling.shape().meeting
}

// A straight line of pentagons runs beside its mirror image, and the first step across that mirror
// has to grow the image all the way back to the origin.
test "one step can need a chain of cells that's too long for recursion" {
  var tiling = Tiling(5, 4), side = tiling.cross(Side { cell: origin, edge: 0 })
  for _ in 1..100_000 { side = tiling.cross(tiling.turned(side, 2)) }
  expect tiling.size() == 100_001
  _ = tiling.cross(tiling.turned(side, 1))
  expect tiling.size() == 200_002
}

test "a value stays on its cell as the tiling grows, and is found from another direction" {
  var tiling = Tiling<List<Text>>(7, 3)
  cave = tiling.neighbor(origin, 1)
  tiling.set(cave, ["gold"])
  tiling.set(origin, [])

  beside = tiling.cross(Side { cell: origin, edge: 0 })
  again = tiling.cross(tiling.turned(beside, -1)).cell
  if edit tiling.get(again) is some(items) { items.push("torch") }
  expect tiling.get(beside.cell) is none and tiling.occupied() == [origin, cave]
  expect tiling.remove(cave) == ["gold", "torch"]
  expect tiling.remove(cave) is none and tiling.occupied() == [origin]
}
