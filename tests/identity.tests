// Walks through a tiling and the model together, and expects them to agree on which cells are the
// same.

import random
import tilings { Cell, Side, Tiling, origin }
import ./helpers/model { Matrix, Model }

type Position { side: Side, matrix: Matrix }

type Pair {
  tiling: Tiling,
  model: Model,
  places: Map<Cell, Matrix> = Map(),
  cells: Map<Matrix, Cell> = Map(),
}

const start = Position { side: Side { cell: origin, edge: 0 }, matrix: model.start }

fn Pair.new(sides: Int, meeting: Int) -> Pair {
  var pair = Pair { tiling: Tiling(sides, meeting), model: Model(sides, meeting) }
  pair.compare(start)
  pair
}

fn Pair.compare(edit self, position: Position) {
  place = @model.cell(position.matrix)
  expect @places.get_or_insert(position.side.cell, place) == place
  expect @cells.get_or_insert(place, position.side.cell) == position.side.cell
}

fn Pair.step(edit self, from: Position, edges: Int) -> Position {
  side = @tiling.cross(@tiling.turned(from.side, edges))
  to = Position { side, matrix: @model.step(from.matrix, edges) }
  @compare(to)
  to
}

// Crosses every edge of the cells nearest to a position, until that many cells have been found.
fn Pair.explore(edit self, from: Position, count: Int) {
  var found: List<Position> = [from], seen = Set.of([from.side.cell]), done = 0
  while done < found.size < count {
    for edges in 0..@model.sides {
      to = @step(found[done], edges)
      if seen.add(to.side.cell) { found.push(to) }
    }

    done += 1
  }
}

test "cells that are grown ring by ring are the model's" {
  var pair = Pair(each(3..=12), each(3..=12))
  pair.explore(start, 2000)
  expect pair.tiling.size() == pair.cells.size
}

test "cells that are grown in a scattered order are the model's" (seed: u64) {
  var rng = random.new(seed)
  for sides in 3..=8 {
    for meeting in 3..=8 {
      var pair = Pair(sides, meeting), visited: List<Position> = [start]
      for _ in 0..300 {
        visited.push(pair.step(visited[rng.below(visited.size)], rng.below(sides)))
      }
    }
  }
}

// Floats can't tell cells apart this far out in a hyperbolic tiling.
test "cells that are grown from the far end of a long walk are the model's" (seed: u64) {
  var rng = random.new(seed)
  (sides, meeting) = each((7, 3), (3, 7), (5, 4), (4, 5), (8, 3), (3, 8), (4, 4), (6, 3), (3, 6))
  var pair = Pair(sides, meeting), at = start
  for _ in 0..20 {
    // Repeating two turns makes straight lines and zigzags, which a random walk seldom does.
    turns = [1 + rng.below(sides - 1), 1 + rng.below(sides - 1)]
    for i in 0..rng.below(40) { at = pair.step(at, turns[i % 2]) }
  }

  pair.explore(at, 300)
}
