// The two numbers that define a regular tiling, and the geometry that they call for.

pub type Geometry = spherical | flat | hyperbolic

// Each cell has `sides` sides, and `meeting` cells meet at each corner.
pub data Shape { sides: Int, meeting: Int } where sides >= 3 and meeting >= 3

pub type InvalidShape = too_few_sides(Int) | too_few_meeting(Int)

pub InvalidShape is Shown {
  fn text(self) -> Text {
    match self {
      :too_few_sides(count) => "a cell needs at least 3 sides, not {count}"
      :too_few_meeting(count) => "at least 3 cells have to meet at a corner, not {count}"
    }
  }
}

pub fn Shape.new(sides: Int, meeting: Int) -> Shape fails InvalidShape {
  claim fails == (sides < 3 or meeting < 3)
  claim if succeeds { result.sides == sides and result.meeting == meeting }

  if sides < 3 { fail :too_few_sides(sides) }
  if meeting < 3 { fail :too_few_meeting(meeting) }
  Shape { sides, meeting }
}

pub fn Shape.geometry(self) -> Geometry {
  // A flat cell's corner is (sides - 2) / sides of a half turn. Cells that leave a gap around a
  // corner curl up into a sphere, and cells that overlap need more room than the plane has.
  claim (result == :spherical) == (@meeting * (@sides - 2) < 2 * @sides)
  claim (result == :hyperbolic) == (@meeting * (@sides - 2) > 2 * @sides)

  match (@sides, @meeting) {
    (3, 3..=5) | (4..=5, 3) => :spherical
    (3, 6) | (4, 4) | (6, 3) => :flat
    else => :hyperbolic
  }
}

// How many cells it takes to cover a sphere. The other tilings have no end.
pub table sphere_cells(sides: Int, meeting: Int) -> Int? {
  3 | 3 => 4
  4 | 3 => 6
  3 | 4 => 8
  5 | 3 => 12
  3 | 5 => 20
  _ | _ => none
}
