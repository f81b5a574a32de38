fn is_near(a: Point, b: Point) -> Bool { length(sum(a, scaled(b, -1.0))) < 1e-9 }

test "the two cells of an edge put it in the same place" {
  space = Space(Shape(each(3..=8), each(3..=8)))
  here = rotation(0.3)
  there = space.across(here, 2, 1)
  for i, point in space.edge_points(2, 4) {
    other = space.edge_points(1, 4)[4 - i]
    expect is_near(try space.project(here, point), try space.project(there, other))
  }
}

test "going around a corner comes back to the same frame, and no sooner" {
  meeting = each(3..=8)
  space = Space(Shape(each(3..=8), meeting))
  probe = Point { x: 0.1, y: 0.05 }
  var frame = rotation(0.0)
  start = try space.project(frame, probe)
  for steps in 1..=meeting {
    frame = space.across(frame, 1, 0)
    expect is_near(try space.project(frame, probe), start) == (steps == meeting)
  }
}

test "a heptagon's corners are as far out as the textbook says" {
  // The cosh of the distance is cot(pi / 7) cot(pi / 3), and the disk shows tanh of half of it.
  distance = (1.0 / ((pi / 7.0).tan() * (pi / 3.0).tan())).acosh()
  corner = Space(Shape(7, 3)).edge_points(0, 1)[1]
  expect is_near(corner, scaled(unit(pi / 7.0), (distance / 2.0).tanh()))
}

test "a cube's side faces are halfway to the rim, and its far face is the rim" {
  cube = Space(Shape(4, 3))
  side = cube.across(rotation(0.0), 1, 0)
  expect is_near(try cube.project(side, zero), Point { x: 0.0, y: 0.5 })
  expect cube.project(cube.across(side, 2, 0), zero) is none
}

// One cell of this shape would take 8 GB, so it's only measured here.
test "a walk stops if rounding leaves nothing of its frame" {
  space = Space(Shape(1_000_000_000, 1_000_000_000))
  frame = space.across(space.frame(real(1.0), 0.0), 0, 0)
  expect frame.angle().is_nan() and space.exit_toward_middle(frame) is none
}
