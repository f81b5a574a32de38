test "the two numbers decide the geometry" {
  for (sides, meeting) in [(3, 3), (4, 3), (3, 4), (5, 3), (3, 5)] {
    expect Shape(sides, meeting).geometry() == :spherical
  }

  for (sides, meeting) in [(3, 6), (4, 4), (6, 3)] {
    expect Shape(sides, meeting).geometry() == :flat
  }

  for (sides, meeting) in [(7, 3), (3, 7), (5, 4), (4, 5), (Int.max_value(), Int.max_value())] {
    expect Shape(sides, meeting).geometry() == :hyperbolic
  }
}

test "both numbers have to be at least 3" {
  expect Shape(2, 3) fails :too_few_sides(2)
  expect Shape(7, -1) fails :too_few_meeting(-1)
  expect "{InvalidShape.too_few_sides(2)}" == "a cell needs at least 3 sides, not 2"
  expect "{InvalidShape.too_few_meeting(0)}" == "at least 3 cells have to meet at a corner, not 0"
}
