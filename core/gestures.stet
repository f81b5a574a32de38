// Clicks, drags and pans, each of which slides the board under a view.

import math { pi, tau }
import ./grid { Grid }
import ./lens
import ./mesh { Cell, Side }
import ./placement { Placement }
import ./shape { Geometry }
import ./space { Point, Space, length, zero }
import ./view { View }

// The board ends just short of the rim, which is endlessly far away except on a sphere.
const board_radius = 0.995

// How far out a drag reaches in the plane, measured with a zoom of 1. One drag then grows under
// 12,000 cells. Drags add up, and a few from the board's very end would grow millions.
const flat_drag_reach = 0.98

// Whether a point can be clicked. One that isn't finite can't.
fn is_on_board(point: Point) -> Bool { length(point) <= board_radius }

// Whether a drag can start or end at a point.
fn is_in_reach(geometry: Geometry, zoom: F64, point: Point) -> Bool {
  is_on_board(point)
    and (geometry != :flat or lens.unzoomed_radius(length(point), zoom) <= flat_drag_reach)
}

// The cell under a point is the one that would be under the middle, if that point slid there.
pub fn cell_under(edit grid: Grid, view: View, point: Point) -> Cell? {
  if not is_on_board(point) { return none }

  slide(edit grid, view, point, zero).cell
}

pub fn dragged(edit grid: Grid, view: View, from: Point, to: Point) -> View {
  geometry = grid.shape.geometry()
  if not is_in_reach(geometry, view.zoom, from) or not is_in_reach(geometry, view.zoom, to) {
    return view
  }

  view.moved_to(slide(edit grid, view, from, to)) else view
}

// Slides the board, and returns the cell that's then under the middle of the disk.
fn slide(edit grid: Grid, view: View, from: Point, to: Point) -> Placement {
  space = Space(grid.shape)
  (start, end) = (lens.unzoomed(from, view.zoom), lens.unzoomed(to, view.zoom))
  center = view.placement(space)
  slid = Placement { ..center, frame: space.slide(center.frame, start, end) }
  slid.walk_to_middle(edit grid, space)
}

// Returns the view from the cell across one of the center's edges. From the center's own middle,
// the slide would leave the edge that was crossed straight behind.
pub fn panned(edit grid: Grid, view: View, edge: Int) -> View {
  entered = grid.cross(Side { cell: view.center, edge })
  space = Space(grid.shape)
  behind = view.angle() + space.direction(edge) + pi
  twist = if view.is_dragged() { space.twist(space.neighbor(edge), view.offset) } else { 0.0 }
  rotation = (behind - space.direction(entered.edge) + twist).floor_mod(tau)
  View { ..view, center: entered.cell, rotation, offset: zero }
}
