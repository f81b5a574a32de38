fn side(number: Size, edge: Int) -> Side { Side { cell: Cell { number }, edge } }

test "glued sides lead to each other, and the rest stay open" {
  var mesh = Mesh(4)
  expect "{mesh.add_cell()}" == "#1"
  mesh.glue(side(0, 2), side(1, 0))
  expect mesh.twin(side(0, 2)) == side(1, 0) and mesh.twin(side(1, 0)) == side(0, 2)
  expect mesh.twin(side(0, 0)) is none and mesh.twin(side(1, 2)) is none
}

test "turning wraps around the cell in both directions" {
  mesh = Mesh(7)
  expect mesh.turned(side(0, 6), 1) == side(0, 0)
  expect mesh.turned(side(0, 0), -15) == side(0, 6)
  expect mesh.turned(side(0, 3), Int.max_value()) == side(0, 3)
  expect mesh.turned(side(0, 3), Int.min_value()) == side(0, 2)
}

test "a walk around a corner stops at an open side, and can go on once that's glued" {
  var mesh = Mesh(4)
  mesh.glue(side(0, 1), Side { cell: mesh.add_cell(), edge: 0 })
  stopped = mesh.walk_around(side(0, 0), :counterclockwise, 2)
  expect stopped.at == side(1, 1) and stopped.steps == 1

  mesh.glue(side(1, 1), Side { cell: mesh.add_cell(), edge: 0 })
  finished = mesh.resume(stopped)
  expect finished.at == side(2, 1) and finished.steps == 0
}
