// Draws cells on the unit disk, around whichever cell is chosen.

import math { pi, tau }
import ./curves { default_segments, rim }
import ./grid { Grid }
import ./lens
import ./mesh { Cell, Side, origin }
import ./placement { Placement }
import ./rings
import ./routes
import ./shape { Geometry }
import ./space { Motion, Point, Space, angle_of, length, rotation, unit, zero }

pub data View {
  center: Cell = origin,
  // Turns the picture about the middle of the disk, in radians. With no offset, it's the direction
  // of the middle of the center's edge 0.
  rotation: F64 = 0.0,
  // Edges are curved, so each is drawn as this many straight lines. A dragged or zoomed view adds
  // more where it needs them.
  segments: Int = default_segments,
  // The place in the center that's under the middle of the disk. A drag sets it, in stereographic
  // coordinates with the center's middle at 0 and its edge 0 to the right.
  offset: Point = zero,
  // How many times as large the very middle of the picture looks. The rim stays where it is.
  zoom: F64 = 1.0,
} where rotation.is_finite() and segments >= 1 and length(offset) < 1.0 and 0.25 <= zoom <= 10.0

pub data Outline {
  cell: Cell,
  // A sphere's far point is spread over the whole rim. If it's a cell's middle, this is (1, 0).
  middle: Point,
  // Each edge's points, in the order of the edges. An edge runs counterclockwise around its cell.
  edges: List<List<Point>>,
  // The polygons to fill, as one shape, by either fill rule. There's one, except that the cell
  // around a sphere's far point is the band between its edges and the rim.
  borders: List<List<Point>>,
}

pub data InvalidRadius { radius: F64 }

pub InvalidRadius is Shown {
  fn text(self) -> Text {
    "a radius on the disk has to be at least 0 and under 1, not {@radius}"
  }
}

// Returns the outlines of the cells in rings 0 to `radius` around the view's center.
pub fn outlines(edit grid: Grid, view: View, radius: Size) -> List<Outline> {
  pen = Pen(grid, view)
  var drawn = List<Outline>(), inner_ring = Map<Cell, Placement>()
  for entrances in rings.around(edit grid, view.center, radius) {
    var ring = Map<Cell, Placement>()
    for entered in entrances {
      placed = if entered.cell == view.center {
        view.placement(pen.space)
      } else {
        exit = grid.cross(entered)
        inner = inner_ring.get(exit.cell) else panic("a cell is entered from the ring before")
        inner.across(edit grid, pen.space, exit.edge)
      }

      ring[placed.cell] = placed
      drawn.push(pen.draw(placed))
    }

    inner_ring = ring
  }

  drawn
}

pub fn outlines_within(edit grid: Grid, view: View, radius: F64) -> List<Outline> {
  if not (0.0 <= radius < 1.0) { fail InvalidRadius { radius } }

  pen = Pen(grid, view)
  found = cells_within(edit grid, pen.space, view, lens.unzoomed_radius(radius, view.zoom))
  List.filled_by(found.size, i => pen.draw(found[i]))
}

// Returns the center, and then the other cells that come within a radius, which is measured with a
// zoom of 1.
fn cells_within(edit grid: Grid, space: Space, view: View, radius: F64) -> List<Placement> {
  claim result.size >= 1 and result[0].cell == view.center
  claim are_distinct(result)

  var fill = Fill { found: [], seen: Set() }
  center = view.placement(space)
  fill.spread(edit grid, space, radius, center)

  // An offset can be outside its center, and leave that cell out of reach.
  under_middle = center.walk_to_middle(edit grid, space)
  fill.spread(edit grid, space, radius, Placement {
    ..under_middle,
    frame: space.inside_rim(under_middle.frame),
  })

  fill.found
}

type Fill { found: List<Placement>, seen: Set<Cell> }
  claim are_distinct(@found) and every item in @found { @seen.has(item.cell) }

// Adds a cell if it's new, and searches on from it across the edges that come within the radius.
// The straight line from the middle to any place within it crosses only such edges. So from the
// cell under the middle, this finds every cell that's in reach, and no others.
fn Fill.spread(edit self, edit grid: Grid, space: Space, radius: F64, start: Placement) {
  spec first = if (old @found).is_empty() { start.cell } else { (old @found)[0].cell }

  claim if (old @seen).has(start.cell) {
    identical(@found, old @found)
  } else {
    @found.size >= 1 and @found[0].cell == first
  }

  if not @seen.add(start.cell) { return }

  var next = @found.size
  @found.push(start)
  while next < @found.size {
    placed = @found[next]
    next += 1
    for edge in 0..grid.shape.sides {
      invariant are_distinct(@found) and every item in @found { @seen.has(item.cell) }

      // An edge that just touches the circle counts, whichever way it's rounded.
      if space.clearance(placed.frame, edge) > radius + 1e-12 { continue }

      // Most edges lead to a cell that's been found, so a frame is only worked out for a new one.
      neighbor = grid.cross(Side { cell: placed.cell, edge }).cell
      if @seen.add(neighbor) { @found.push(placed.across(edit grid, space, edge)) }
    }
  }
}

spec fn are_distinct(found: [Placement]) -> Bool {
  every i, item in found {
    every j in 0..i { found[j].cell != item.cell }
  }
}

pub fn outline(edit grid: Grid, view: View, cell: Cell) -> Outline {
  pen = Pen(grid, view)

  // Rounding errors would be magnified along a route that went further out and then came back.
  route = routes.shortest(edit grid, view.center, cell)
  var placed = view.placement(pen.space)
  for edge in route.edges { placed = placed.across(edit grid, pen.space, edge) }
  pen.draw(placed)
}

// Returns the view from the cell across one of the center's edges. From the center's own middle,
// the slide would leave the edge that was crossed straight behind.
pub fn panned(edit grid: Grid, view: View, edge: Int) -> View {
  entered = grid.cross(Side { cell: view.center, edge })
  space = Space(grid.shape)
  behind = view.angle() + space.direction(edge) + pi
  twist = if view.is_dragged() { space.twist(space.neighbor(edge), view.offset) } else { 0.0 }
  rotation = (behind - space.direction(entered.edge) + twist).floor_mod(tau)
  View { ..view, center: entered.cell, rotation, offset: zero }
}

// Whether a point can be clicked. One that isn't finite can't.
fn is_on_board(point: Point) -> Bool { length(point) <= 0.995 }

// Whether a drag can start or end at a point. Drags add up, and a few from the very rim of the
// plane would grow millions of cells.
fn is_in_reach(geometry: Geometry, zoom: F64, point: Point) -> Bool {
  is_on_board(point) and (geometry != :flat or lens.unzoomed_radius(length(point), zoom) <= 0.98)
}

pub fn cell_under(edit grid: Grid, view: View, point: Point) -> Cell? {
  if not is_on_board(point) { return none }

  slide(edit grid, view, point, zero).cell
}

pub fn dragged(edit grid: Grid, view: View, from: Point, to: Point) -> View {
  geometry = grid.shape.geometry()
  if not is_in_reach(geometry, view.zoom, from) or not is_in_reach(geometry, view.zoom, to) {
    return view
  }

  view.moved_to(slide(edit grid, view, from, to)) else view
}

// Returns none if rounding has left the frame with no place under the middle of the disk.
fn View.moved_to(self, center: Placement) -> View? {
  claim never panics

  // A view with no offset is drawn more plainly, and dragging back has to restore that too.
  offset = if length(center.frame.offset()) < 1e-10 { zero } else { center.frame.offset() }
  rotation = center.frame.angle()
  if not (length(offset) < 1.0 and rotation.is_finite()) { return none }
  View { ..self, center: center.cell, rotation, offset }
}

// Slides the board, and returns the cell that's then under the middle of the disk.
fn slide(edit grid: Grid, view: View, from: Point, to: Point) -> Placement {
  space = Space(grid.shape)
  (start, end) = (lens.unzoomed(from, view.zoom), lens.unzoomed(to, view.zoom))
  center = view.placement(space)
  slid = Placement { ..center, frame: space.slide(center.frame, start, end) }
  slid.walk_to_middle(edit grid, space)
}

// A huge angle would swallow the small ones that are added to it.
fn View.angle(self) -> F64 { @rotation.floor_mod(tau) }

fn View.is_dragged(self) -> Bool { @offset != zero }

// Returns where the view has its center.
fn View.placement(self, space: Space) -> Placement {
  frame = if @is_dragged() { space.frame(@offset, @angle()) } else { rotation(@angle()) }
  Placement { cell: @center, frame }
}

// Every cell has the same edges in its own frame, so they're worked out once for a drawing.
type Pen { space: Space, segments: Int, is_dragged: Bool, zoom: F64, edges: List<List<Point>> }

fn Pen.new(grid: Grid, view: View) -> Pen {
  space = Space(grid.shape)
  edges = List.filled_by(grid.shape.sides, edge => space.edge_points(edge, view.segments))
  Pen { space, segments: view.segments, is_dragged: view.is_dragged(), zoom: view.zoom, edges }
}

fn Pen.draw(self, placed: Placement) -> Outline {
  claim result.cell == placed.cell

  Placement { cell, frame } = placed
  edges = List.filled_by(@edges.size, edge => @zoom_edge(@project_edge(frame, edge)))

  is_sphere = @space.geometry == :spherical
  var border = List<Point>()
  for i, points in edges {
    last = points.size - 1
    border.extend(points[..last])

    // A corner at a sphere's far point opens out into a stretch of the rim.
    if is_sphere and @corner(frame, i + 1) is none {
      from = angle_of(points[last])
      to = angle_of(edges[(i + 1) % edges.size][0])
      count = if @is_dragged { max(@segments, default_segments) } else { @segments }
      border.extend(rim(from, (to - from).floor_mod(tau), count))
    }
  }

  middle = @space.project(frame, zero).map(point => lens.zoomed(point, @zoom)) else unit(0.0)
  if is_sphere and curves.encircles_clockwise(border) {
    Outline { cell, middle, edges, borders: [border, @whole_rim(border)] }
  } else {
    Outline { cell, middle, edges, borders: [border] }
  }
}

// The rim is drawn as straight lines too, and they mustn't cut across the far cell's edges. If that
// cell is centered on the far point, it's enough to start beyond a corner, until a zoom pushes its
// edges outward.
fn Pen.whole_rim(self, border: [Point]) -> List<Point> {
  if @is_dragged { return curves.rim_beyond(border, @segments) }

  var count = border.size
  while @zoom > 1.0 and not curves.fits_in_rim(border, count) { count *= 2 }
  rim(angle_of(border[0]), tau, count)
}

// A view with few segments keeps its plain polygons.
fn Pen.zoom_edge(self, take points: List<Point>) -> List<Point> {
  if @zoom == 1.0 { return points }

  moved = points.map(point => lens.zoomed(point, @zoom))
  if @segments < default_segments { return moved }
  curves.refined_for_zoom(@space.geometry, moved, @segments, @zoom)
}

// Returns an edge as it's drawn with a zoom of 1.
fn Pen.project_edge(self, frame: Motion, edge: Int) -> List<Point> {
  points = @edges[edge]
  if not @is_dragged {
    return points.map(point => @space.project(frame, point) else @end_on_rim(frame, edge))
  }

  start = @corner(frame, edge) else @end_on_rim(frame, edge)
  end = @corner(frame, edge + 1) else @end_on_rim(frame, edge)
  between = points[1..@segments].filter_map(point => @project(frame, point))
  curves.refined(@space.geometry, [start] + between + [end], @segments)
}

// Returns the corner that an edge starts from, unless it's a sphere's far point.
fn Pen.corner(self, frame: Motion, edge: Int) -> Point? {
  @project(frame, @edges[edge % @edges.size][0])
}

// A drag can bring a point so near a sphere's far point that rounding decides its direction, and
// two cells would disagree about that. So it counts as the far point.
fn Pen.project(self, frame: Motion, point: Point) -> Point? {
  drawn = try @space.project(frame, point)
  if @is_dragged and @space.geometry == :spherical and curves.from_far_point(drawn) < 3e-5 {
    return none
  }

  drawn
}

// An edge that ends at the far point runs straight out to the rim from its other end.
fn Pen.end_on_rim(self, frame: Motion, edge: Int) -> Point {
  other_end = @corner(frame, edge) else @project(frame, @edges[edge][@segments])
  unit(angle_of(other_end else panic("an edge's two ends are different points")))
}
