// Users save edge numbers, addresses and views, so these mustn't change from one version to the
// next. If a test here fails, mend the code and not the test.

import codec
import random
import sha256 { sha256 }
import tilings { Cell, Tiling, View, origin }
import ./helpers/formulas { at }
import ./helpers/pictures { points }

fn name(tiling: Tiling, cell: Cell) -> Text {
  if cell == origin { "origin" } else { tiling.address(cell).map(edge => "{edge}").join("") }
}

// Returns a cell's address, and then the address across each of its edges.
fn describe(edit tiling: Tiling, cell: Cell) -> Text {
  neighbors = tiling.neighbors(cell)
  "{name(tiling, cell)}: {neighbors.map(neighbor => name(tiling, neighbor)).join(" ")}"
}

// Describes the cells nearest to the origin, up to a number of them.
fn describe_first(sides: Int, meeting: Int, count: Int) -> List<Text> {
  var tiling = Tiling(sides, meeting), found: List<Cell> = [origin], lines = List<Text>()
  while lines.size < min(found.size, count) {
    cell = found[lines.size]
    lines.push(describe(edit tiling, cell))
    for neighbor in tiling.neighbors(cell) { _ = found.push_unique(neighbor) }
  }

  lines
}

test "every edge of every sphere leads where it always has" {
  expect describe_first(3, 3, 99)
    == ["origin: 0 1 2", "0: origin 2 1", "1: origin 0 2", "2: origin 1 0"]
  expect describe_first(4, 3, 99) == [
    "origin: 0 1 2 3",
    "0: origin 3 02 1", "1: origin 0 02 2", "2: origin 1 02 3", "3: origin 2 02 0",
    "02: 0 3 2 1",
  ]

  expect describe_first(3, 4, 99) == [
    "origin: 0 1 2",
    "0: origin 01 11", "1: origin 11 21", "2: origin 21 01",
    "01: 0 2 012", "11: 1 0 012", "21: 2 1 012",
    "012: 01 21 11",
  ]

  expect describe_first(5, 3, 99) == [
    "origin: 0 1 2 3 4",
    "0: origin 4 02 12 1",
    "1: origin 0 12 22 2",
    "2: origin 1 22 32 3",
    "3: origin 2 32 42 4",
    "4: origin 3 42 02 0",
    "02: 0 4 42 023 12",
    "12: 1 0 02 023 22",
    "22: 2 1 12 023 32",
    "32: 3 2 22 023 42",
    "42: 4 3 32 023 02",
    "023: 02 42 32 22 12",
  ]

  expect describe_first(3, 5, 99) == [
    "origin: 0 1 2",
    "0: origin 01 02",
    "1: origin 11 12",
    "2: origin 21 22",
    "01: 0 22 012",
    "02: 0 021 11",
    "11: 1 02 112",
    "12: 1 121 21",
    "21: 2 12 212",
    "22: 2 221 01",
    "012: 01 0121 021",
    "021: 02 012 1121",
    "112: 11 1121 121",
    "121: 12 112 2121",
    "212: 21 2121 221",
    "221: 22 212 0121",
    "0121: 012 221 01212",
    "1121: 112 021 01212",
    "2121: 212 121 01212",
    "01212: 0121 2121 1121",
  ]
}

// Sums up the 300 cells nearest to the origin, and the cells along a walk that goes much further.
fn fingerprint(sides: Int, meeting: Int) -> Text {
  var lines = describe_first(sides, meeting, 300)
  var tiling = Tiling(sides, meeting), cell = origin, rng = random.new(1)
  for _ in 0..300 {
    cell = tiling.neighbor(cell, 1 + rng.below(sides - 1))
    lines.push(describe(edit tiling, cell))
  }

  codec.hex(sha256(lines.join("\n"))[..6])
}

test fingerprint {
  4, 4   => "aa3b1435c951"
  6, 3   => "9e9e21925e19"
  3, 6   => "02e24c5e0c63"
  3, 7   => "ddc51d3c2791"
  3, 8   => "3f43ee63b511"
  3, 9   => "8b1e6ebc50ca"
  4, 5   => "b3cc09f2c523"
  4, 6   => "90983510c8fe"
  4, 7   => "017bbeb58814"
  5, 4   => "ef2dcde5351d"
  5, 5   => "100c60b2f339"
  5, 6   => "8bf2c367ad86"
  6, 4   => "aa2951ad4296"
  6, 5   => "f7eb5dd3ca21"
  7, 3   => "4bdb3c0ac67a"
  7, 4   => "4861d2412846"
  7, 7   => "979d1afc95e5"
  8, 3   => "7409e75a2afb"
  8, 8   => "ab9e7a0564a5"
  13, 3  => "7ba0038e1927"
  3, 21  => "6c36a675b9aa"
  20, 15 => "64a7a51c6811"
}

test "a view that's saved by its center's address draws the same fill in another tiling" {
  var mine = Tiling(5, 4), yours = Tiling(5, 4), view = View { zoom: 2.0 }
  for _ in 0..3 { view = mine.dragged(view, at(0.5, 0.2), at(-0.3, 0.4)) }
  saved = mine.outlines_within(view, 0.9)
  expect mine.address(view.center) == [0, 3, 2, 1] and saved.size == 31

  _ = yours.rings(origin, 2)
  restored = yours.outlines_within(View { ..view, center: try yours.cell_at([0, 3, 2, 1]) }, 0.9)
  expect restored.map(outline => yours.address(outline.cell))
    == saved.map(outline => mine.address(outline.cell))
  expect restored.map(points) == saved.map(points)
}
