import math { tau }
import tilings { Tiling, View, origin }
import ./helpers/model { Model }
import ./helpers/inputs { wander }

fn ring_sizes(sides: Int, meeting: Int, radius: Size) -> List<Int> {
  var tiling = Tiling(sides, meeting)
  tiling.rings(origin, radius).map(ring => ring.size)
}

test ring_sizes {
  3, 3, 9 => [1, 3]
  4, 3, 9 => [1, 4, 1]
  3, 4, 9 => [1, 3, 3, 1]
  5, 3, 9 => [1, 5, 5, 1]
  3, 5, 9 => [1, 3, 6, 6, 3, 1]
  3, 6, 4 => [1, 3, 6, 9, 12]
  4, 4, 4 => [1, 4, 8, 12, 16]
  6, 3, 4 => [1, 6, 12, 18, 24]
  7, 3, 6 => [1, 7, 21, 56, 147, 385, 1008]
  5, 4, 5 => [1, 5, 15, 40, 105, 275]
  7, 3, 0 => [1]
}

test "rings around the origin grow no other cells" {
  var tiling = Tiling(each(3..=7), each(3..=7))
  expect tiling.rings(origin, 4).sum(ring => ring.size) == tiling.size()
}

test "a sphere has no rings beyond its far side" {
  var cube = Tiling(4, 3)
  expect cube.ring(origin, 2).size == 1 and cube.ring(origin, 3) == []
  expect cube.ring(origin, 1 << 56) == [] and cube.size() == 6
}

test "a ring around any cell has just the cells at that distance" (turns: List<u8>) {
  (sides, meeting) = (each(3..=7), each(3..=7))
  var tiling = Tiling(sides, meeting)
  center = wander(edit tiling, origin, turns)
  rings = tiling.rings(center, 3)

  expected = Model(sides, meeting).rings(3)
  expect rings.size == expected.size
  for distance, paths in expected {
    cells = paths.map(path => wander(edit tiling, center, path))
    expect rings[distance].sorted() == cells.sorted()
  }
}

test "a ring goes counterclockwise" (turns: List<u8>) {
  var tiling = Tiling(each(6..=8), 3)
  center = wander(edit tiling, origin, turns)
  expect tiling.ring(center, 1) == tiling.neighbors(center)

  // With three at a corner, a ring is a chain, and the ring before it is on its left.
  inner = tiling.ring(center, 2)
  ring = tiling.ring(center, 3)
  for i, cell in ring {
    neighbors = tiling.neighbors(cell)
    ahead = try neighbors.find(ring[(i + 1) % ring.size])
    expect inner.has(neighbors[(ahead + 1) % neighbors.size])
  }
}

// With more than three at a corner, the cells of a ring needn't touch, so this goes by the picture.
test "a ring's cells go once around the center, counterclockwise" (turns: List<u8>) {
  var tiling = Tiling(each(3..=7), each(3..=7))
  view = View { center: wander(edit tiling, origin, turns), segments: 1 }
  radius = if tiling.shape().sides == 3 { 6 } else { 3 }
  middles = Map.of(tiling.outlines(view, radius), drawn => (drawn.cell, drawn.middle))
  for distance in 1..=radius {
    ring = tiling.ring(view.center, distance)
    if ring.size <= 1 { continue }

    angles = ring.filter_map(cell => middles.get(cell)).map(middle => middle.y.atan2(middle.x))
    steps = List.filled_by(ring.size, i => (angles[(i + 1) % ring.size] - angles[i]).floor_mod(tau))
    expect steps.all(step => step > 1e-6) and math.sum(steps).is_near(tau, 1e-9)
  }
}

test "a ring's order doesn't depend on what's been grown" (a: List<u8>, b: List<u8>) {
  (sides, meeting) = (each(3..=6), each(3..=6))
  var mine = Tiling(sides, meeting), yours = Tiling(sides, meeting)
  center = wander(edit mine, origin, a)
  same_center = try yours.cell_at(mine.address(center))
  _ = wander(edit yours, same_center, b)
  expect mine.ring(center, 3).map(cell => mine.address(cell))
    == yours.ring(same_center, 3).map(cell => yours.address(cell))
}
