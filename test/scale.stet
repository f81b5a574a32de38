// Tries the package at sizes that are too large for the other tests, and logs how long each takes.

import random
import tilings { Side, Tiling, View, origin }

fn run<E>(job: Literal, is_right: fn() -> Bool fails E) -> Bool fails E {
  start = Clock.monotonic()
  passed = is_right()
  Log.line("{job}: {Clock.monotonic() - start}, passed: {passed}")
  passed
}

// Ring n of the heptagons has 7 times the 2n-th Fibonacci number of cells.
fn grows_heptagons() -> Bool {
  var tiling = Tiling(7, 3)
  tiling.ring(origin, 13).size == 7 * 121_393 and tiling.size() == 1_374_920
}

fn grows_squares() -> Bool {
  var tiling = Tiling(4, 4)
  tiling.ring(origin, 700).size == 2800 and tiling.size() == 1 + 2 * 700 * 701
}

// Triangles have the smallest rings, so they reach the largest radius for the work.
fn grows_triangles() -> Bool {
  var tiling = Tiling(3, 6)
  tiling.ring(origin, 1500).size == 4500 and tiling.size() == 1 + 3 * 1500 * 1501 / 2
}

fn walks_far_and_returns() -> Bool {
  var tiling = Tiling(7, 3), side = Side { cell: origin, edge: 0 }, rng = random.new(1)
  for _ in 0..1_000_000 { side = tiling.cross(tiling.turned(side, rng.below(7))) }

  home = tiling.route(side.cell, origin)
  var cell = side.cell
  for edge in home.edges { cell = tiling.neighbor(cell, edge) }
  address = tiling.address(side.cell)
  cell == origin
    and home.edges.size == address.size
    and tiling.size() < 2_000_000
    and tiling.cell_at(address) == side.cell
}

// This would take hours if the work at each step grew with the distance from the origin.
fn looks_around_on_the_way(sides: Int, meeting: Int, turn: Int) -> Bool {
  var tiling = Tiling(sides, meeting), side = Side { cell: origin, edge: 0 }
  for _ in 0..100_000 {
    side = tiling.cross(tiling.turned(side, turn))
    for neighbor in tiling.neighbors(side.cell) {
      if tiling.distance(side.cell, neighbor) != 1 { return false }
      if tiling.route(neighbor, side.cell).edges.size != 1 { return false }
    }
  }

  true
}

fn draws_heptagons() -> Bool {
  var tiling = Tiling(7, 3)
  outlines = tiling.outlines(View {}, 10)
  outlines.size == 76_616
    and outlines.all(outline => outline.borders[0].all(point => point.x.hypot(point.y) < 1.0))
}

fn main() -> u8 {
  results = [
    run("13 rings of heptagons", grows_heptagons),
    run("700 rings of squares", grows_squares),
    run("1,500 rings of triangles", grows_triangles),
    run("a million steps and the route home", walks_far_and_returns),
    run("routes to neighbors along a row of squares", () => looks_around_on_the_way(4, 4, 2)),
    run("routes to neighbors along a row of pentagons", () => looks_around_on_the_way(5, 4, 3)),
    run("outlines of 10 rings of heptagons", draws_heptagons),
  ]

  if results.has(false) { 1 } else { 0 }
}
