// Draws one cell's outline, once it's known where the cell is. detail.stet says with which points.

import ./curves
import ./detail { Detail }
import ./lens
import ./mesh { Cell }
import ./placement { Placement }
import ./rim
import ./shape { Shape }
import ./space { Motion, Point, Space, angle_of, unit, zero }
import ./view { View }

pub data Outline {
  cell: Cell,
  // A sphere's far point is spread over the whole rim. If it's a cell's middle, this is (1, 0).
  middle: Point,
  // Each edge's points, in the order of the edges. An edge runs counterclockwise around its cell.
  edges: List<List<Point>>,
  // The polygons to fill, as one shape, by either fill rule. There's one, except that the cell
  // around a sphere's far point is the band between its edges and the rim.
  borders: List<List<Point>>,
}

// Every cell has the same edges in its own frame, so they're worked out once for a drawing.
pub type Pen { pub readonly space: Space, detail: Detail, zoom: F64, edges: List<List<Point>> }

pub fn Pen.new(shape: Shape, view: View) -> Pen {
  space = Space(shape)
  detail = Detail(space.geometry, view)
  edges = List.filled_by(shape.sides, edge => space.edge_points(edge, detail.segments))
  Pen { space, detail, zoom: view.zoom, edges }
}

pub fn Pen.draw(self, placed: Placement) -> Outline {
  claim result.cell == placed.cell

  Placement { cell, frame } = placed
  edges = List.filled_by(@edges.size, edge => @draw_edge(frame, edge))
  middle = @space.project(frame, zero).map(point => lens.zoomed(point, @zoom)) else unit(0.0)
  borders = @borders(frame, edges)
  Outline { cell, middle, edges, borders }
}

fn Pen.draw_edge(self, frame: Motion, edge: Int) -> List<Point> {
  var line = @project_edge(frame, edge)
  if @detail.before_lens is some(tracer) { line = tracer.refined(line) }
  line = lens.zoomed_line(line, @zoom)
  if @detail.after_lens is some(tracer) { line = tracer.refined(line) }
  line
}

fn Pen.borders(self, frame: Motion, edges: [List<Point>]) -> List<List<Point>> {
  is_sphere = @space.geometry == :spherical
  var border = List<Point>()
  border.reserve(edges.size * @detail.segments)
  for i, points in edges {
    last = points.size - 1
    border.extend(points[..last])

    // A corner at a sphere's far point opens out into a stretch of the rim.
    if is_sphere and @corner(frame, i + 1) is none {
      next = edges[(i + 1) % edges.size][0]
      border.extend(rim.between(points[last], next, @detail.far_corner_segments))
    }
  }

  if is_sphere and rim.encircles_clockwise(border) {
    outer = rim.around(border, @detail.far_cell_rim)
    return [border, outer]
  }

  [border]
}

// Returns an edge's own points, as they're drawn with a zoom of 1. One that's at a sphere's far
// point is left out, unless the edge ends there.
fn Pen.project_edge(self, frame: Motion, edge: Int) -> List<Point> {
  points = @edges[edge]
  last = points.size - 1
  var line = List<Point>()
  line.reserve(points.size)
  line.push(@project(frame, points[0]) else @end_on_rim(frame, edge))
  for point in points[1..last] {
    if @project(frame, point) is some(drawn) { line.push(drawn) }
  }

  end = if @detail.shares_corners {
    @corner(frame, edge + 1)
  } else {
    @project(frame, points[last])
  }

  line.push(end else @end_on_rim(frame, edge))
  line
}

// Returns the corner that an edge starts from, unless it's a sphere's far point.
fn Pen.corner(self, frame: Motion, edge: Int) -> Point? {
  @project(frame, @edges[edge % @edges.size][0])
}

// Returns none for a point that counts as a sphere's far point.
fn Pen.project(self, frame: Motion, point: Point) -> Point? {
  drawn = try @space.project(frame, point)
  if @detail.far_point_margin is some(margin) and curves.from_far_point(drawn) < margin {
    return none
  }

  drawn
}

// An edge that ends at the far point runs straight out to the rim from its other end.
fn Pen.end_on_rim(self, frame: Motion, edge: Int) -> Point {
  other_end = @corner(frame, edge) else @project(frame, @edges[edge][@detail.segments])
  unit(angle_of(other_end else panic("an edge's two ends are different points")))
}
