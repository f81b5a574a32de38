// What panics: a cell or an edge that a tiling doesn't have, which must never be taken for another
// one, and a view that's outside its limits.

import sim
import tasks
import tilings { Cell, Point, Side, Tiling, View, origin }

// Says whether a call panics, on a tiling that has the origin and its seven neighbors.
fn panics(call: concurrent fn(edit Tiling)) -> Bool {
  sim.allow_panics(1)
  var tiling = Tiling(7, 3)
  _ = tiling.neighbors(origin)
  tasks.isolated(() => {
    var own = copy tiling
    call(edit own)
  }) catch _ {
    return true
  }

  false
}

fn cell_number(number: Size) -> Cell {
  var other = Tiling(7, 3)
  other.rings(origin, 2).flat_map(ring => ring).sorted()[number]
}

type CellCall =
  | get
  | set
  | remove
  | cross
  | turned
  | neighbors
  | ring
  | distance_from
  | distance_to
  | route_from
  | route_to
  | address
  | outlines
  | outlines_within
  | outline_of
  | outline_around
  | panned
  | cell_under
  | dragged

fn pass_cell(edit tiling: Tiling, call: CellCall, cell: Cell) {
  point = Point { x: 0.0, y: 0.0 }
  match call {
    :get => _ = tiling.get(cell)
    :set => tiling.set(cell, ())
    :remove => _ = tiling.remove(cell)
    :cross => _ = tiling.cross(Side { cell, edge: 0 })
    :turned => _ = tiling.turned(Side { cell, edge: 0 }, 1)
    :neighbors => _ = tiling.neighbors(cell)
    :ring => _ = tiling.ring(cell, 0)
    :distance_from => _ = tiling.distance(cell, origin)
    :distance_to => _ = tiling.distance(origin, cell)
    :route_from => _ = tiling.route(cell, origin)
    :route_to => _ = tiling.route(origin, cell)
    :address => _ = tiling.address(cell)
    :outlines => _ = tiling.outlines(View { center: cell }, 0)
    :outlines_within => _ = tiling.outlines_within(View { center: cell }, 0.0) catch _ {}
    :outline_of => _ = tiling.outline(View {}, cell)
    :outline_around => _ = tiling.outline(View { center: cell }, origin)
    :panned => _ = tiling.panned(View { center: cell }, 0)
    :cell_under => _ = tiling.cell_under(View { center: cell }, point)
    :dragged => _ = tiling.dragged(View { center: cell }, point, point)
  }
}

test "each call takes the last cell, and refuses the one after it" {
  (call, number) = (each(CellCall.all), each(7, 8))
  cell = cell_number(number)
  expect panics((edit tiling) => pass_cell(edit tiling, call, cell)) == (number == 8)
}

// A cell's edges are stored next to another cell's, so these wouldn't be out of bounds.
test "each call takes the first and last edges, and refuses the numbers beside them" {
  (edge, is_refused) = each((-1, true), (0, false), (6, false), (7, true))
  cell = cell_number(1)
  expect panics((edit tiling) => { _ = tiling.cross(Side { cell, edge }) }) == is_refused
  expect panics((edit tiling) => { _ = tiling.turned(Side { cell, edge }, 1) }) == is_refused
  expect panics((edit tiling) => { _ = tiling.neighbor(cell, edge) }) == is_refused
  expect panics((edit tiling) => { _ = tiling.panned(View { center: cell }, edge) }) == is_refused
}

fn draw_with(edit tiling: Tiling, zoom: F64, segments: Int) {
  _ = tiling.outline(View { zoom, segments }, origin)
}

test "a zoom outside its limits is refused, as a view with no segments is" {
  for zoom in [0.25, 1.0, 10.0] {
    expect not panics((edit tiling) => draw_with(edit tiling, zoom, 8))
  }

  (low, high) = (0.25.nextafter(0.0), 10.0.nextafter(11.0))
  bad_zooms = [0.24, 10.1, 0.0, -1.0, F64.nan(), F64.infinity(), low, high]
  (zoom, segments) = each(bad_zooms.map(bad => (bad, 8)) + [(1.0, 0)])
  expect panics((edit tiling) => draw_with(edit tiling, zoom, segments))
}

test "a rotation that isn't finite is refused" {
  rotation = each(F64.infinity(), -F64.infinity(), F64.nan())
  expect panics((edit tiling) => { _ = tiling.outline(View { rotation }, origin) })
}

test "an offset that isn't inside the rim is refused" {
  (x, y, is_refused) =
    each((1.0, 0.0, true), (0.8, 0.8, true), (F64.nan(), 0.0, true), (0.999, 0.0, false))
  offset = Point { x, y }
  expect panics((edit tiling) => { _ = tiling.outline(View { offset }, origin) }) == is_refused
}
