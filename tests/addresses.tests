import tilings { Tiling, origin }
import ./helpers/inputs { wander }

test "addresses and edge numbers don't depend on the order of growth" (a: List<u8>, b: List<u8>) {
  (sides, meeting) = (each(3..=7), each(3..=7))
  var mine = Tiling(sides, meeting), yours = Tiling(sides, meeting)
  _ = wander(edit yours, origin, b)

  for cell in mine.rings(wander(edit mine, origin, a), 2).flat_map(ring => ring) {
    address = mine.address(cell)
    expect mine.cell_at(address) == cell
    same = try yours.cell_at(address)
    expect yours.address(same) == address
    expect yours.address(yours.neighbor(same, 0)) == mine.address(mine.neighbor(cell, 0))
  }
}

test "the last cell of a sphere has the same edges, whichever neighbor grows it" {
  (sides, meeting, far) = each((4, 3, 2), (3, 4, 3), (5, 3, 3), (3, 5, 5))
  var seen = Set<List<List<Int>>>()
  for first in 0..sides {
    var tiling = Tiling(sides, meeting)
    _ = tiling.neighbors(tiling.ring(origin, far - 1)[first])
    [last] = tiling.ring(origin, far) else panic("one cell is opposite the origin")
    _ = seen.add(tiling.neighbors(last).map(cell => tiling.address(cell)))
  }

  expect seen.size == 1
}

// Users save addresses, so these mustn't change from one version to the next.
test "a cell that two routes reach has one address" {
  var tiling = Tiling(7, 3)
  expect tiling.address(origin) == []
  expect tiling.address(try tiling.cell_at([0, 5])) == [1, 2]
  expect tiling.address(try tiling.cell_at([1, 2])) == [1, 2]
  expect tiling.address(try tiling.cell_at([0, 6])) == [1]
}

test "an address with a number that isn't an edge finds nothing" {
  var tiling = Tiling(7, 3)
  expect tiling.cell_at([3, 3, each(-1, 7, Int.max_value())]) is none and tiling.size() == 1
}

test "edge 0 leads one ring nearer, and an address is a shortest route" {
  var tiling = Tiling(each(3..=7), each(3..=7))
  rings = tiling.rings(origin, if tiling.shape().sides == 3 { 7 } else { 3 })
  for distance in 1..rings.size {
    for cell in rings[distance] {
      expect rings[distance - 1].has(tiling.neighbor(cell, 0))
      expect tiling.address(cell).size == distance
    }
  }
}
