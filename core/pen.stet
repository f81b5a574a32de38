// Draws one cell's outline, once it's known where the cell is.

import math { tau }
import ./curves { default_segments, rim }
import ./grid { Grid }
import ./lens
import ./mesh { Cell }
import ./placement { Placement }
import ./space { Motion, Point, Space, angle_of, unit, zero }
import ./view { View }

pub data Outline {
  cell: Cell,
  // A sphere's far point is spread over the whole rim. If it's a cell's middle, this is (1, 0).
  middle: Point,
  // Each edge's points, in the order of the edges. An edge runs counterclockwise around its cell.
  edges: List<List<Point>>,
  // The polygons to fill, as one shape, by either fill rule. There's one, except that the cell
  // around a sphere's far point is the band between its edges and the rim.
  borders: List<List<Point>>,
}

// Every cell has the same edges in its own frame, so they're worked out once for a drawing.
pub type Pen {
  pub readonly space: Space,
  segments: Int,
  is_dragged: Bool,
  zoom: F64,
  edges: List<List<Point>>,
}

pub fn Pen.new(grid: Grid, view: View) -> Pen {
  space = Space(grid.shape)
  edges = List.filled_by(grid.shape.sides, edge => space.edge_points(edge, view.segments))
  Pen { space, segments: view.segments, is_dragged: view.is_dragged(), zoom: view.zoom, edges }
}

pub fn Pen.draw(self, placed: Placement) -> Outline {
  claim result.cell == placed.cell

  Placement { cell, frame } = placed
  edges = List.filled_by(@edges.size, edge => @zoom_edge(@project_edge(frame, edge)))

  is_sphere = @space.geometry == :spherical
  var border = List<Point>()
  for i, points in edges {
    last = points.size - 1
    border.extend(points[..last])

    // A corner at a sphere's far point opens out into a stretch of the rim.
    if is_sphere and @corner(frame, i + 1) is none {
      from = angle_of(points[last])
      to = angle_of(edges[(i + 1) % edges.size][0])
      count = if @is_dragged { max(@segments, default_segments) } else { @segments }
      border.extend(rim(from, (to - from).floor_mod(tau), count))
    }
  }

  middle = @space.project(frame, zero).map(point => lens.zoomed(point, @zoom)) else unit(0.0)
  if is_sphere and curves.encircles_clockwise(border) {
    Outline { cell, middle, edges, borders: [border, @whole_rim(border)] }
  } else {
    Outline { cell, middle, edges, borders: [border] }
  }
}

// The rim is drawn as straight lines too, and they mustn't cut across the far cell's edges. If that
// cell is centered on the far point, it's enough to start beyond a corner, until a zoom pushes its
// edges outward.
fn Pen.whole_rim(self, border: [Point]) -> List<Point> {
  if @is_dragged { return curves.rim_beyond(border, @segments) }

  var count = border.size
  while @zoom > 1.0 and not curves.fits_in_rim(border, count) { count *= 2 }
  rim(angle_of(border[0]), tau, count)
}

// A view with few segments keeps its plain polygons.
fn Pen.zoom_edge(self, take points: List<Point>) -> List<Point> {
  if @zoom == 1.0 { return points }

  moved = points.map(point => lens.zoomed(point, @zoom))
  if @segments < default_segments { return moved }
  curves.refined_for_zoom(@space.geometry, moved, @segments, @zoom)
}

// Returns an edge as it's drawn with a zoom of 1.
fn Pen.project_edge(self, frame: Motion, edge: Int) -> List<Point> {
  points = @edges[edge]
  if not @is_dragged {
    return points.map(point => @space.project(frame, point) else @end_on_rim(frame, edge))
  }

  start = @corner(frame, edge) else @end_on_rim(frame, edge)
  end = @corner(frame, edge + 1) else @end_on_rim(frame, edge)
  between = points[1..@segments].filter_map(point => @project(frame, point))
  curves.refined(@space.geometry, [start] + between + [end], @segments)
}

// Returns the corner that an edge starts from, unless it's a sphere's far point.
fn Pen.corner(self, frame: Motion, edge: Int) -> Point? {
  @project(frame, @edges[edge % @edges.size][0])
}

// A drag can bring a point so near a sphere's far point that rounding decides its direction, and
// two cells would disagree about that. So it counts as the far point.
fn Pen.project(self, frame: Motion, point: Point) -> Point? {
  drawn = try @space.project(frame, point)
  if @is_dragged and @space.geometry == :spherical and curves.from_far_point(drawn) < 3e-5 {
    return none
  }

  drawn
}

// An edge that ends at the far point runs straight out to the rim from its other end.
fn Pen.end_on_rim(self, frame: Motion, edge: Int) -> Point {
  other_end = @corner(frame, edge) else @project(frame, @edges[edge][@segments])
  unit(angle_of(other_end else panic("an edge's two ends are different points")))
}
