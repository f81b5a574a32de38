// Draws cells on the unit disk, around whichever cell is chosen.
//
// No position is stored. Each drawing starts again from its own center, so it's as precise a
// million steps from the origin as it is at the origin.

import math { pi, tau }
import ./grid { Grid }
import ./mesh { Cell, Side, origin }
import ./rings
import ./routes
import ./space { Motion, Point, Space, angle_of, length, unit, zero }

pub data View {
  center: Cell = origin,
  // Turns the picture about the middle of the disk, in radians. With no offset, it's the direction
  // of the middle of the center's edge 0.
  rotation: F64 = 0.0,
  // Edges are curved, so each is drawn as this many straight lines.
  segments: Int = 8,
  // The place in the center that's under the middle of the disk. A drag sets it, in stereographic
  // coordinates with the center's middle at 0 and its edge 0 to the right.
  offset: Point = zero,
} where rotation.is_finite() and segments >= 1 and length(offset) < 1.0

pub data Outline {
  cell: Cell,
  // The cell that's opposite the view's center on a sphere has the whole rim as its middle, and
  // this is then (1, 0).
  middle: Point,
  // Each edge's points, in the order of the edges. An edge runs counterclockwise around its cell.
  edges: List<List<Point>>,
  // The polygons to fill, as one shape, by either fill rule. There's one, except that the far cell
  // of a sphere is the band between its edges and the rim.
  borders: List<List<Point>>,
}

// Returns the outlines of the cells in rings 0 to `radius` around the view's center.
pub fn outlines(edit grid: Grid, view: View, radius: Size) -> List<Outline> {
  pen = Pen(grid, view)
  var drawn = List<Outline>(), inner_frames = Map<Cell, Motion>()
  for ring in rings.around(edit grid, view.center, radius) {
    var frames = Map<Cell, Motion>()
    for entered in ring {
      frame = if entered.cell == view.center {
        view.frame(pen.space)
      } else {
        exit = grid.cross(entered)
        inner = inner_frames.get(exit.cell) else panic("a cell is entered from the ring before")
        pen.space.across(inner, exit.edge, entered.edge)
      }

      frames[entered.cell] = frame
      drawn.push(pen.draw(entered.cell, frame))
    }

    inner_frames = frames
  }

  drawn
}

pub fn outline(edit grid: Grid, view: View, cell: Cell) -> Outline {
  pen = Pen(grid, view)

  // Rounding errors would be magnified along a route that went further out and then came back.
  route = routes.shortest(edit grid, view.center, cell)
  var frame = view.frame(pen.space)
  for i, edge in route.edges {
    entered = grid.cross(Side { cell: route.cells[i], edge })
    frame = pen.space.across(frame, edge, entered.edge)
  }

  pen.draw(cell, frame)
}

// Returns the view from the cell across one of the center's edges. From the center's own middle,
// the slide would leave the edge that was crossed straight behind.
pub fn panned(edit grid: Grid, view: View, edge: Int) -> View {
  entered = grid.cross(Side { cell: view.center, edge })
  measures = Space(grid.shape)
  behind = view.angle() + measures.direction(edge) + pi
  twist = measures.twist(measures.neighbor(edge), view.offset)
  rotation = (behind - measures.direction(entered.edge) + twist).floor_mod(tau)
  View { ..view, center: entered.cell, rotation, offset: zero }
}

// Whether a point can be clicked or dragged. One that isn't finite can't.
pub fn is_on_board(point: Point) -> Bool { length(point) <= 0.995 }

pub fn cell_under(edit grid: Grid, view: View, point: Point) -> Cell? {
  if not is_on_board(point) { return none }

  slide(edit grid, view, point, zero).0
}

pub fn dragged(edit grid: Grid, view: View, from: Point, to: Point) -> View {
  if not is_on_board(from) or not is_on_board(to) { return view }

  (center, frame) = slide(edit grid, view, from, to)
  View { ..view, center, rotation: frame.angle(), offset: frame.offset() }
}

// Slides the board, and walks from the view's center to the cell that's then under the middle of
// the disk. It returns that cell and its frame.
fn slide(edit grid: Grid, view: View, from: Point, to: Point) -> (Cell, Motion) {
  measures = Space(grid.shape)
  var cell = view.center, frame = measures.slide(view.frame(measures), from, to)
  var seen = Set.of([cell])
  while measures.exit_toward_middle(frame) is some(edge) {
    entered = grid.cross(Side { cell, edge })

    // Each step gets nearer, so only rounding on an edge or at a corner can lead back to a cell.
    if not seen.add(entered.cell) { break }
    cell = entered.cell
    frame = measures.across(frame, edge, entered.edge)
  }

  (cell, frame)
}

// A huge angle would swallow the small ones that are added to it.
fn View.angle(self) -> F64 { @rotation.floor_mod(tau) }

fn View.frame(self, measures: Space) -> Motion { measures.frame(@offset, @angle()) }

// Every cell has the same edges in its own frame, so they're worked out once for a drawing.
type Pen { space: Space, segments: Int, edges: List<List<Point>> }

fn Pen.new(grid: Grid, view: View) -> Pen {
  measures = Space(grid.shape)
  edges = List.filled_by(grid.shape.sides, edge => measures.edge_points(edge, view.segments))
  Pen { space: measures, segments: view.segments, edges }
}

fn Pen.draw(self, cell: Cell, frame: Motion) -> Outline {
  edges = @edges.map(points => @project_edge(frame, points))

  var border = List<Point>()
  for i, points in edges {
    border.extend(points[..@segments])

    // The corner that's opposite a tetrahedron's center opens out into a stretch of the rim.
    if @space.project(frame, @edges[i][@segments]) is none {
      from = angle_of(points[@segments])
      to = angle_of(edges[(i + 1) % edges.size][0])
      border.extend(rim(from, (to - from).floor_mod(tau), @segments))
    }
  }

  if @space.project(frame, zero) is some(middle) {
    Outline { cell, middle, edges, borders: [border] }
  } else {
    // The rim is drawn as straight lines too. Starting beyond a corner keeps them off the edges.
    whole_rim = rim(angle_of(border[0]), tau, border.size)
    Outline { cell, middle: unit(0.0), edges, borders: [border, whole_rim] }
  }
}

fn Pen.project_edge(self, frame: Motion, points: [Point]) -> List<Point> {
  points.map(point => @space.project(frame, point) else @end_on_rim(frame, points))
}

// An edge that ends opposite the center runs straight out to the rim from its other end.
fn Pen.end_on_rim(self, frame: Motion, points: [Point]) -> Point {
  other_end = @space.project(frame, points[0]) else @space.project(frame, points[@segments])
  unit(angle_of(other_end else panic("an edge's two ends are different points")))
}

// Returns points along the rim, counterclockwise, and leaves out the one where the sweep ends.
fn rim(from: F64, sweep: F64, count: Int) -> List<Point> {
  List.filled_by(count, i => unit(from + sweep * F64(i) / F64(count)))
}
