// Regular tilings of the sphere, the plane and the hyperbolic plane.
//
// A tiling starts as one cell, and grows as it's explored. So the methods that may reach a new cell
// take `edit self`. Growth never changes what's already there.

pub module

import ./core/disk
import ./core/fill
import ./core/gestures
import ./core/grid { Grid }
import ./core/lens
import ./core/mesh
import ./core/pen
import ./core/rings
import ./core/routes
import ./core/shape
import ./core/space
import ./core/view

pub type Cell = mesh.Cell
pub type Geometry = shape.Geometry
pub type InvalidRadius = fill.InvalidRadius
pub type InvalidShape = shape.InvalidShape
pub type Outline = pen.Outline
pub type Point = space.Point
pub type Route = routes.Route
pub type Shape = shape.Shape
pub type Side = mesh.Side
pub type View = view.View

// The cell that every tiling starts from.
pub const origin: Cell = mesh.origin

// Any cell can hold a T. A method that's given a cell or an edge that this tiling doesn't have
// panics.
pub type Tiling<T: Owned = ()> { grid: Grid, attached: Map<Cell, T> }
  // So a cell has no value when it's grown.
  claim every cell, _ in @attached { cell.number < @grid.mesh.size }
  claim every pub method except [get] { @grid.mesh.extends(old @grid.mesh) }
  claim every pub method except [get] { @shape() == (old self).shape() }
  claim every pub method except [get, set, remove] { identical(@attached, old @attached) }

// Starts a tiling whose cells have `sides` sides, and meet `meeting` to a corner.
pub fn Tiling.new(sides: Int, meeting: Int) -> Tiling<T> fails InvalidShape {
  claim fails == (sides < 3 or meeting < 3)
  claim if succeeds { result.shape() == Shape { sides, meeting } }
  claim if succeeds { result.size() == 1 and result.get(origin) is none }

  Tiling { grid: Grid(Shape(sides, meeting)), attached: Map() }
}

pub fn Tiling.shape(self) -> Shape { @grid.shape }

pub fn Tiling.geometry(self) -> Geometry {
  // With flat cells, the angles at a corner would add up to `angles / sides` half turns.
  spec angles = @shape().meeting * (@shape().sides - 2)

  claim (result == :spherical) == (angles < 2 * @shape().sides)
  claim (result == :flat) == (angles == 2 * @shape().sides)
  claim (result == :hyperbolic) == (angles > 2 * @shape().sides)

  @grid.shape.geometry()
}

// Returns the number of cells that have been grown so far.
pub fn Tiling.size(self) -> Size {
  spec sides = @shape().sides
  spec meeting = @shape().meeting

  // A sphere stops growing. By Euler's formula, the two are equal once it's covered.
  claim if @geometry() == :spherical {
    result * (2 * sides + 2 * meeting - sides * meeting) <= 4 * meeting
  }

  @grid.mesh.size
}

// Says whether this tiling has a cell with that number. It can't tell which tiling a cell came
// from.
pub fn Tiling.has(self, cell: Cell) -> Bool { cell.number < @size() }

// Returns what's attached to a cell. It's the value itself and not a copy, so
// `if edit tiling.get(cell) is some(value)` can change it in place.
pub fn Tiling.get(self, cell: Cell) -> edit T? {
  require @has(cell)

  @attached.get(cell)
}

// Attaches a value to a cell, in place of any that it had.
pub fn Tiling.set(edit self, cell: Cell, take value: T) {
  require @has(cell)
  claim identical(@get(cell), some(old value))
  claim every other: Cell {
    other == cell or not @has(other) or identical(@get(other), (old self).get(other))
  }

  @attached[cell] = value
}

// Takes a cell's value off it, and returns that value. The cell itself stays.
pub fn Tiling.remove(edit self, cell: Cell) -> T? {
  require @has(cell)
  claim identical(result, (old self).get(cell)) and @get(cell) is none
  claim every other: Cell {
    other == cell or not @has(other) or identical(@get(other), (old self).get(other))
  }

  @attached.swap_remove(cell)
}

// Returns the cells that have a value, in the order that they were grown.
pub fn Tiling.occupied(self) -> List<Cell> {
  claim every cell: Cell { result.has(cell) == (@has(cell) and @get(cell) is not none) }

  @attached.keys().sorted()
}

// Crosses an edge, and returns that edge as the cell beyond it sees it. Crossing that leads back.
pub fn Tiling.cross(edit self, side: Side) -> Side {
  claim @joins(side, result) and @joins(result, side)
  claim every other: Side {
    if (old self).joins(side, other) { result == other }
  }

  @grid.cross(side)
}

// Whether crossing `a` is already known to lead to `b`.
pub spec fn Tiling.joins(self, a: Side, b: Side) -> Bool { @grid.mesh.joins(a, b) }

// Whether an edge of one cell is already known to lead to another cell.
pub spec fn Tiling.leads(self, from: Cell, edge: Int, to: Cell) -> Bool {
  @grid.mesh.leads(from, edge, to)
}

// What's been grown so far, for the laws in proved.stet.
internal spec fn Tiling.grown(self) -> Grid { @grid }

// Returns the side that's `edges` further counterclockwise in the same cell, or clockwise if that's
// negative.
pub fn Tiling.turned(self, side: Side, edges: Int) -> Side {
  require @grid.mesh.has(side)
  claim result.cell == side.cell and result.edge == (side.edge + edges).floor_mod(@shape().sides)

  @grid.mesh.turned(side, edges)
}

// Returns the cell across an edge, which is a number from 0 up to one less than the number of
// sides.
pub fn Tiling.neighbor(edit self, cell: Cell, edge: Int) -> Cell {
  claim @leads(cell, edge, result)

  @cross(Side { cell, edge }).cell
}

// Returns a cell's neighbors in the order of its edges, which is counterclockwise.
pub fn Tiling.neighbors(edit self, cell: Cell) -> List<Cell> {
  claim result.size == @shape().sides
  claim every edge, neighbor in result { @leads(cell, edge, neighbor) }

  List.filled_by(@shape().sides, edge => @neighbor(cell, edge))
}

// Returns the cells that are exactly `distance` steps from the center, in counterclockwise order.
// In a hyperbolic tiling, their number grows exponentially with the distance.
pub fn Tiling.ring(edit self, center: Cell, distance: Size) -> List<Cell> {
  var found = @rings(center, distance)
  if distance < found.size { found.remove(distance) } else { [] }
}

// Returns each ring from the center itself out to `radius`, or to the far side of a sphere.
pub fn Tiling.rings(edit self, center: Cell, radius: Size) -> List<List<Cell>> {
  require @has(center)

  rings.around(edit @grid, center, radius).map(ring => ring.map(entrance => entrance.cell))
}

// Returns the fewest edges that have to be crossed to get from one cell to another.
pub fn Tiling.distance(self, from: Cell, to: Cell) -> Size {
  require @has(from), @has(to)

  routes.distance(@grid, from, to)
}

// Returns a shortest route. If there are several, the choice doesn't depend on what's been grown.
pub fn Tiling.route(edit self, from: Cell, to: Cell) -> Route {
  require @has(from), @has(to)
  claim result.cells.size == result.edges.size + 1
  claim result.cells.first() == from and result.cells.last() == to
  claim every i, edge in result.edges { @leads(result.cells[i], edge, result.cells[i + 1]) }

  routes.shortest(edit @grid, from, to)
}

// Returns the edges of a shortest route from the origin to a cell. A cell's number depends on the
// order of growth, but its address is the same in every tiling of this shape, so that's what to
// save or send.
pub fn Tiling.address(self, cell: Cell) -> List<Int> {
  require @has(cell)

  @grid.address(cell)
}

// Crosses these edges in turn, starting from the origin, and returns the cell that they lead to. If
// any of the numbers isn't an edge, it returns none and grows nothing.
pub fn Tiling.cell_at(edit self, address: [Int]) -> Cell? {
  claim (result is none) == any edge in address { edge < 0 or edge >= @shape().sides }
  claim if result is none { identical(self, old self) }
  claim if result is some(found) { @grid.mesh.along(address, address.size) == found }

  // No way of getting to a cell is shorter than its address.
  claim if result is some(found) and @geometry() != :spherical {
    @address(found).size <= address.size
  }

  if not address.all(edge => 0 <= edge < @shape().sides) { return none }
  var cell = origin
  for steps, edge in address {
    invariant @has(cell) and (@geometry() == :spherical or @grid.ring_of(cell) <= steps)
    invariant @grid.mesh.along(address, steps) == cell

    spec before = @grid.mesh
    spec exit = Side { cell, edge }
    cell = @neighbor(cell, edge)
    proof mesh.path_is_kept(before, @grid.mesh, address, steps)
    proof mesh.leads_across(@grid.mesh, exit.cell, edge, cell)
    proof if @geometry() != :spherical { grid.rings_are_distances(@grid, exit) }
  }

  cell
}

// Returns the outlines of the cells that `rings` would, in the same order, projected on the unit
// disk around the view's center.
pub fn Tiling.outlines(edit self, view: View, radius: Size) -> List<Outline> {
  require @has(view.center)

  disk.outlines(edit @grid, view, radius)
}

// Returns the outlines of the cells that have some part within `radius` of the middle of the disk.
// The view's center is first, even if an offset leaves it out of reach, and the order doesn't
// depend on what's been grown. It fails unless the radius is at least 0 and under 1.
pub fn Tiling.outlines_within(edit self, view: View, radius: F64) -> List<Outline>
    fails InvalidRadius {
  require @has(view.center)
  claim succeeds == (radius >= 0.0 and radius < 1.0)
  claim if fails { identical(self, old self) }
  claim if succeeds { result.first()?.cell == view.center }
  claim if succeeds {
    every i, outline in result {
      every j in 0..i { result[j].cell != outline.cell }
    }
  }

  disk.outlines_within(edit @grid, view, radius)
}

// Returns one cell's outline, however far it is from the view's center.
pub fn Tiling.outline(edit self, view: View, cell: Cell) -> Outline {
  require @has(view.center), @has(cell)

  disk.outline(edit @grid, view, cell)
}

// Slides the middle of the cell that's across one of the center's edges to the middle of the disk,
// without spinning the picture.
pub fn Tiling.panned(edit self, view: View, edge: Int) -> View {
  claim @leads(view.center, edge, result.center)
  claim identical(result, View {
    center: result.center,
    rotation: result.rotation,
    segments: view.segments,
    zoom: view.zoom,
  })

  gestures.panned(edit @grid, view, edge)
}

pub spec fn is_on_board(point: Point) -> Bool {
  (point.x * point.x + point.y * point.y).sqrt() <= 0.995
}

// Returns the cell that's drawn at a point of the disk, going by its true, curved edges. A point
// that's more than 0.995 from the middle, or isn't finite, is off the board and gives none.
pub fn Tiling.cell_under(edit self, view: View, point: Point) -> Cell? {
  require @has(view.center)
  claim (result is not none) == is_on_board(point)
  claim if result is some(cell) { @has(cell) } else { identical(self, old self) }

  gestures.cell_under(edit @grid, view, point)
}

// Whether a drag can start or end at a point.
pub spec fn Tiling.is_in_reach(self, view: View, point: Point) -> Bool {
  is_on_board(point)
    and (@geometry() != :flat or lens.unzoomed_radius(space.length(point), view.zoom) <= 0.98)
}

// Returns the view in which the place that was drawn at `from` is drawn at `to`. The board slides
// along the shortest line between them, without spinning, and the new center is the cell that's
// then under the middle of the disk. If either point is off the board, the view stays as it is.
// In the plane, it also stays if either shows a place that a zoom of 1 would draw beyond 0.98. And
// it stays if rounding leaves it no usable place to go, as can happen in a huge shape.
pub fn Tiling.dragged(edit self, view: View, from: Point, to: Point) -> View {
  require @has(view.center)
  claim @has(result.center) and result.segments == view.segments and result.zoom == view.zoom
  claim if not @is_in_reach(view, from) or not @is_in_reach(view, to) {
    identical(result, view) and identical(self, old self)
  }

  gestures.dragged(edit @grid, view, from, to)
}
