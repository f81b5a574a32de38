// Tries the package at sizes that are too large for the other tests, and logs how long each takes.

import random
import tilings { Point, Side, Tiling, View, origin }

fn run<E>(job: Literal, is_right: fn() -> Bool fails E) -> Bool fails E {
  start = Clock.monotonic()
  passed = is_right()
  Log.line("{job}: {Clock.monotonic() - start}, passed: {passed}")
  passed
}

// Ring n of the heptagons has 7 times the 2n-th Fibonacci number of cells.
fn grows_heptagons() -> Bool {
  var tiling = Tiling(7, 3)
  tiling.ring(origin, 13).size == 7 * 121_393 and tiling.size() == 1_374_920
}

fn grows_squares() -> Bool {
  var tiling = Tiling(4, 4)
  tiling.ring(origin, 700).size == 2800 and tiling.size() == 1 + 2 * 700 * 701
}

// Triangles have the smallest rings, so they reach the largest radius for the work.
fn grows_triangles() -> Bool {
  var tiling = Tiling(3, 6)
  tiling.ring(origin, 1500).size == 4500 and tiling.size() == 1 + 3 * 1500 * 1501 / 2
}

fn walks_far_and_returns() -> Bool {
  var tiling = Tiling(7, 3), side = Side { cell: origin, edge: 0 }, rng = random.new(1)
  for _ in 0..1_000_000 { side = tiling.cross(tiling.turned(side, rng.below(7))) }

  home = tiling.route(side.cell, origin)
  var cell = side.cell
  for edge in home.edges { cell = tiling.neighbor(cell, edge) }
  address = tiling.address(side.cell)
  cell == origin
    and home.edges.size == address.size
    and tiling.size() < 2_000_000
    and tiling.cell_at(address) == side.cell
}

// This would take hours if the work at each step grew with the distance from the origin.
fn looks_around_on_the_way(sides: Int, meeting: Int, turn: Int) -> Bool {
  var tiling = Tiling(sides, meeting), side = Side { cell: origin, edge: 0 }
  for _ in 0..100_000 {
    side = tiling.cross(tiling.turned(side, turn))
    for neighbor in tiling.neighbors(side.cell) {
      if tiling.distance(side.cell, neighbor) != 1 { return false }
      if tiling.route(neighbor, side.cell).edges.size != 1 { return false }
    }
  }

  true
}

fn draws_heptagons() -> Bool {
  var tiling = Tiling(7, 3)
  outlines = tiling.outlines(View {}, 10)
  outlines.size == 76_616
    and outlines.all(outline => outline.borders[0].all(point => point.x.hypot(point.y) < 1.0))
}

const middle = Point { x: 0.0, y: 0.0 }

// This too would take hours if a drag, a click or a fill got slower far from the origin.
fn plays_on_the_way(sides: Int, meeting: Int) -> Bool {
  var tiling = Tiling(sides, meeting), view = View { segments: 1 }
  for _ in 0..100_000 {
    view = tiling.dragged(view, Point { x: 0.5, y: 0.0 }, middle)
    for outline in tiling.outlines_within(view, 0.4) {
      if tiling.cell_under(view, outline.middle) != outline.cell { return false }
    }
  }

  tiling.distance(origin, view.center) > 50_000
}

fn fills_heptagons() -> Bool {
  var tiling = Tiling(7, 3)
  outlines = tiling.outlines_within(View {}, 0.9999)
  outlines.size > 100_000 and Set.of(outlines.map(outline => outline.cell)).size == outlines.size
}

fn diagonal(x: F64) -> Point { Point { x, y: x } }

// Whether a drag from a point of the diagonal to the opposite one keeps hold of its cell.
fn drags_across(edit tiling: Tiling, view: View, x: F64) -> Bool {
  held = tiling.cell_under(view, diagonal(x))
  tiling.cell_under(tiling.dragged(view, diagonal(x), diagonal(-x)), diagonal(-x)) == held
}

// The rim is where the plane is slowest, and a diagonal is the longest way to it.
fn reaches_rim_of_squares() -> Bool {
  var tiling = Tiling(4, 4)
  drags_across(edit tiling, View {}, 0.6929)
    and tiling.size() < 12_000
    and tiling.cell_under(View {}, diagonal(0.7035)) is not none
    and tiling.size() == 209 * 209
    and 70_000 < tiling.outlines_within(View {}, 0.99).size < 72_000
}

// Standing back takes a click or a fill four times as far, to sixteen times the cells. The longest
// drag stays the same.
fn stands_back_from_squares() -> Bool {
  var tiling = Tiling(4, 4)
  view = View { zoom: 0.25 }
  drags_across(edit tiling, view, 0.6508)
    and tiling.size() < 12_000
    and tiling.cell_under(view, diagonal(0.7035)) is not none
    and tiling.size() == 833 * 833
    and 11_000 < tiling.outlines_within(view, 0.9).size < 12_000
}

// Each swipe goes from the middle off the disk, in small moves.
fn swipes_across_squares() -> Bool {
  var tiling = Tiling(4, 4), view = View { zoom: 0.25 }
  for _ in 0..20 {
    for step in 0..800 {
      view = tiling.dragged(view, diagonal(0.001 * F64(step)), diagonal(0.001 * F64(step + 1)))
    }
  }

  1_000_000 < tiling.size() < 1_200_000
}

fn zooms_on_the_way() -> Bool {
  var tiling = Tiling(7, 3), view = View {}, rng = random.new(1)
  (from, to) = (Point { x: 0.5, y: 0.2 }, Point { x: -0.3, y: -0.1 })
  for _ in 0..100_000 {
    view = View { ..view, zoom: 0.25 * 40.0.pow(rng.float()) }
    held = tiling.cell_under(view, from)
    view = tiling.dragged(view, from, to)
    if tiling.cell_under(view, to) != held { return false }
  }

  tiling.distance(origin, view.center) > 50_000
}

// Rounding leaves the last of these drags with no place to go. They take about 1 GB.
fn drags_a_huge_shape() -> Bool {
  var tiling = Tiling(1_000_000, 1_000_000)
  var view = tiling.dragged(View {}, Point { x: 0.32, y: -0.57 }, Point { x: 0.06, y: -0.11 })
  for (x, y) in [(0.92, -0.05), (0.28, -0.88), (0.02, -0.8), (-0.35, -0.9)] {
    view = tiling.dragged(view, Point { x, y }, Point { x: -x, y: -y })
  }

  tiling.cell_under(view, middle) is not none
    and tiling.dragged(view, middle, diagonal(0.1)) != view
}

fn main() -> u8 {
  results = [
    run("13 rings of heptagons", grows_heptagons),
    run("700 rings of squares", grows_squares),
    run("1,500 rings of triangles", grows_triangles),
    run("a million steps and the route home", walks_far_and_returns),
    run("routes to neighbors along a row of squares", () => looks_around_on_the_way(4, 4, 2)),
    run("routes to neighbors along a row of pentagons", () => looks_around_on_the_way(5, 4, 3)),
    run("outlines of 10 rings of heptagons", draws_heptagons),
    run("100,000 drags, fills and clicks among heptagons", () => plays_on_the_way(7, 3)),
    run("100,000 drags, fills and clicks among pentagons", () => plays_on_the_way(5, 4)),
    run("a fill of heptagons out to 0.9999", fills_heptagons),
    run("a click, a drag and a fill at the rim of the squares", reaches_rim_of_squares),
    run("the rim of the squares with a zoom of 0.25", stands_back_from_squares),
    run("twenty swipes off the squares with a zoom of 0.25", swipes_across_squares),
    run("100,000 zooms, drags and clicks among heptagons", zooms_on_the_way),
    run("drags with a million sides and a million at a corner", drags_a_huge_shape),
  ]

  if results.has(false) { 1 } else { 0 }
}
