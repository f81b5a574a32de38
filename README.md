# tilings

A Stet package that grows regular tilings of the sphere, the plane and the hyperbolic plane. You say
how many sides a cell has and how many cells meet at a corner, and attach any data to the cells. It
gives you neighbors, rings, shortest routes, and outlines on a disk around any cell, which a player can
drag, zoom and click on. Cells are glued by counting around corners, so they keep their exact
identity however far you go.

Add it to your project with `stet add DIR local/tilings`, where DIR is this folder.

```stet
import local/tilings { Side, Tiling, View, origin }

fn main() {
  var board = Tiling<Text>(7, 3)  // Seven-sided cells, three at each corner.
  board.set(origin, "home")

  // Walk 100 steps, leaving each cell three edges on from where we came in.
  var side = Side { cell: origin, edge: 0 }
  for _ in 0..100 { side = board.cross(board.turned(side, 3)) }

  way_back = board.route(side.cell, origin)
  Console.print("{board.geometry()}: {way_back.edges.size} steps to {board.get(origin) else "?"}")
  Console.print("{board.ring(side.cell, 2).size} cells are two steps away")

  for outline in board.outlines(View { center: side.cell }, 1) {
    Console.print("draw {outline.cell} at {outline.middle.x.to_fixed(2)}, {outline.middle.y.to_fixed(2)}")
  }
}
```

demo/main.stet draws a walk and the way home. Build it with `stet build demo/main.stet -o tmp/demo`,
and run `tmp/demo 7 3 > tmp/heptagons.svg`. Try `5 4`, `6 3` and `3 5` too.

## Dragging and clicking
The pointer uses the same coordinates as outlines, on the unit disk with y up.

```stet
import local/tilings { Point, Tiling, View }

fn main() {
  var board = Tiling<Text>(7, 3), view = View {}

  // The player drags. As the pointer moves, pass where it was and where it is now.
  view = board.dragged(view, Point { x: 0.5, y: 0.2 }, Point { x: -0.3, y: 0.4 })

  // The player clicks.
  if board.cell_under(view, Point { x: -0.3, y: 0.4 }) is some(cell) { board.set(cell, "flag") }

  // Redraw every cell that comes within 0.9 of the middle.
  for outline in board.outlines_within(view, 0.9) {
    Console.print("fill {outline.borders[0].size} points as {board.get(outline.cell) else "empty"}")
  }
}
```

A point that's more than 0.995 from the middle, or isn't finite, is off the board. A click there
gives none, and a drag from or to there returns the same view. In curved space, dragging around a
loop turns the picture.

In the plane, a drag has a shorter reach. If either point shows a place that a zoom of 1 would draw
more than 0.98 from the middle, it returns the same view and grows nothing. That's about 0.92 with a
zoom of 0.25, and 0.96 with 0.5. From a zoom of about 4, the 0.995 comes first.

## Zooming
A view's `zoom` is 1 unless you say. You can change it on any view, and the same place stays under
the middle of the disk. Drags and pans keep it.

```stet
import local/tilings { Point, Tiling, View }

fn main() {
  var board = Tiling(7, 3), view = View {}

  // The player turns the wheel. A zoom that isn't from 0.25 to 10 panics, so stop at the limits.
  view = View { ..view, zoom: (view.zoom * 2.0).clamp(0.25, 10.0) }

  // The origin now reaches out to 0.46, and 43 cells fill what took 85.
  if board.cell_under(view, Point { x: 0.46, y: 0.0 }) is some(cell) {
    Console.print("clicked {board.address(cell)}")
  }

  Console.print("draw {board.outlines_within(view, 0.9).size} cells")
}
```

A zoom of z works like a lens. What was drawn at radius r is drawn in the same direction at
(2/π) · arctan(z · tan(πr/2)), so the very middle looks z times as large and the rim stays where it
is. The pointer, a fill's radius and the board's limit of 0.995 are measured in the zoomed picture.

## Calls
A `Side` is a cell and one of its edges, which are numbered counterclockwise from 0. Reaching a cell
may grow it, so most calls need a tiling that you can edit.

| Call | What it does |
|-|-|
| `Tiling<T>(sides, meeting)` | Starts with one cell, `origin`. It fails if either number is under 3. Leave out `<T>` if there's no data. |
| `geometry()`, `shape()`, `size()` | Return `:spherical`, `:flat` or `:hyperbolic`, the two numbers, and how many cells have been grown. |
| `get(cell)`, `set(cell, value)`, `remove(cell)`, `occupied()` | Read, change and list what's attached to cells. |
| `neighbor(cell, edge)`, `neighbors(cell)` | Return the cell across one edge, or across each. |
| `cross(side)`, `turned(side, edges)` | Walk with a heading. `cross` returns the side that you came in by. |
| `ring(center, distance)`, `rings(center, radius)` | Return the cells at one distance, or at each, counterclockwise. |
| `distance(from, to)`, `route(from, to)` | Return the fewest steps, or a shortest route's cells and edges. |
| `address(cell)`, `cell_at(address)` | Turn a cell into a list of edges that you can save, and back. |
| `outlines(view, radius)`, `outline(view, cell)` | Return points on the unit disk, with y up: each cell's `middle`, its `edges`, and the `borders` to fill. |
| `outlines_within(view, radius)` | Returns the outlines of the cells that come within a radius of the middle, with the center first. It fails with `InvalidRadius` unless that's at least 0 and under 1. |
| `panned(view, edge)` | Slides a neighbor of the center to the middle of the disk, without spinning the picture. |
| `dragged(view, from, to)` | Slides the place at one point to another, along the shortest line and without spinning. The new center is the cell under the middle of the disk. |
| `cell_under(view, point)` | Returns the cell that's drawn at a point, going by its true, curved edges. |

A `Cell` belongs to the tiling that it came from. Another tiling, even a copy made before the cell
was grown, can take it for a different cell without any warning, so use its address there.

A `View` has a `center`, a `rotation` in radians, and the number of `segments` that each curved edge
is drawn with. That's 8 unless you say, and under 4 a thin cell can come out badly. The hyperbolic
plane is drawn as the Poincaré disk, the sphere with its far point spread around the rim, and the
plane as if through a fisheye lens.

A drag also sets the view's `offset`, which is the place in the center that's under the middle of
the disk. Save it with the rest of the view. If you set it yourself, or keep a view when you change
shape, it can be outside the center. A fill then still gives the center first, even if that's out of
reach, and then just the other cells that come within its radius.

In a dragged view, an edge gets more points where it needs them, so don't count on `segments + 1`.
With under 8 segments, that only happens on the far half of a sphere. An edge that passes through or
near the far point runs along the rim, and two that run side by side there can overlap by a sliver.

A zoom moves each point of an outline with its place. With 8 segments or more, it also adds points
where a line would stray from its edge, so that clicks still agree with the picture. Zooming in makes
the cells near the rim thin, and there too they can overlap by a sliver, or by more with under 8.

## Cost
Each cell takes 32 bytes and 8 more for each side, and is never freed. Only memory limits the sizes
that you can ask for. A million cells take about a third of a second to grow.

A step also grows the cells on the shortest routes back to the origin. In a hyperbolic tiling those
are few, so walks and routes of a million steps are fine, but rings grow exponentially: ring 13 of
the heptagons has 849,751 cells. In the plane, a cell that's n steps from the origin can need about
n²/4 others, so limit the length of an address that someone sends you. A route or a distance of n
steps there can need at least as many cells for a moment.

Between nearby cells, a route, a distance or an outline stays quick however far they are from the
origin. In a hyperbolic tiling, so do clicks, drags and fills: 100,000 drags among heptagons take a
tenth of a second. A fill there has about ten times the cells for each 9 that you add to its radius,
such as 85 heptagons at 0.9 and 1,079 at 0.99. Getting past a corner grows the cells around it, so
with millions at a corner, a click or a drag near one is slow, and with billions it can fill memory.
The same goes for a fill whose offset is near or beyond one.

**The plane is costly near the rim,** where the lens squeezes hundreds of cells into the last
hundredth of the radius. These are the most cells that one call needs in a new tiling of squares,
with a zoom of 1. Triangles and hexagons are similar.

| Radius | A click there | A drag from there to the opposite side | A fill |
|-|-|-|-|
| 0.9 | 144 | 484 | 753, in 2 ms |
| 0.99 | 11,000 | Out of reach | 71,000, in 0.2 s |
| 0.995 | 45,000, in 10 ms | Out of reach | 284,000, in 1 s |

Each outline takes over a kilobyte, and a fill of 0.999 would have 7 million. So fill the plane to
about 0.95.

**Zooming out multiplies those costs.** Each halving of the zoom reaches twice as far across the
plane, and needs four times the cells. So a zoom of 0.25 needs sixteen times as many:

| Radius | A click there | A drag from there to the opposite side | A fill |
|-|-|-|-|
| 0.9 | 1,900 | 7,300 | 11,000, in 50 ms |
| 0.99 | 180,000 | Out of reach | 1.1 million, in 3 s |
| 0.995 | 720,000, in 0.1 s | Out of reach | 4.5 million, in 16 s and 6.5 GB |

To keep a fill as cheap as one of 0.95, fill to 0.9 with a zoom of 0.5, and to 0.8 with 0.25. A
hyperbolic fill only about doubles at each halving.

**Drags in the plane add up.** At any zoom, the longest drag that's in reach grows under 12,000 cells
in a new tiling. But a center that's n steps out can need its n²/4 cells, so twice as many drags in
one direction cost four times as much. Along a diagonal of the squares, three of the longest grow
100,000 cells, twelve grow 1.6 million, and 47 grow 25 million, or 1.6 GB. Twenty swipes from the
middle off the disk grow 1.1 million, or 70 MB.

## Rounding
Rounding never affects which cell is which, but it can affect where a view is.

**To undo drags, keep your earlier views.** Dragging straight back restores the picture after one
drag, but a long run of drags can't be retraced, because the hyperbolic plane magnifies any rounding.
In 7, 3, ten drags from (0.5, 0.2) to (-0.3, 0.4) and ten back come home to within a millionth.
Thirty and thirty back end 48 steps from the origin.

**Drags lose precision in huge shapes.** Keep to 1,000 sides and 1,000 at a corner if that matters.
Beyond those, a drag can leave a neighbor under the pointer, in place of the cell that it took hold
of. In 10000, 10000, a drag from (-0.31, -0.93) to (0.31, 0.93) and then one from (0.95, 0.25) to
(-0.95, -0.25) does so. It's also been seen, rarely, in 3000, 3000 and in 3, 1000000, but never in
over a million drags in 1000, 1000.

**A drag may go nowhere.** It always returns a view that you can go on using. If rounding leaves it
no usable place to go, that's the same view, though cells may have been grown on the way. This can
happen in huge shapes, such as 30000, 30000.

An offset that's very near 1 has the same effects in any hyperbolic shape. Within about 1e-12 of it,
clicks, fills and other outlines can also disagree about where the view is.

## What's proved
For every shape:
- A tiling is refused just when a number is under 3. Otherwise it has the shape that you asked for
  and keeps it, and `geometry` is the one that the angles at a corner call for.
- Crossing an edge and crossing back returns to the same cell, and an edge always leads to the same
  neighbor, whatever calls are made in between.
- `neighbors` lists the cell across each edge, in order. `turned` stays in its cell, and moves on by
  the number of edges that you ask for.
- A pan's new center is across the edge that you name. It keeps the view's segments and zoom, and
  clears its offset.
- Each step of a route crosses the edge that it names, and the first starts where you asked.
- `cell_at` crosses the edges that you give it, in turn. It returns none just when a number isn't an
  edge, and then it grows nothing.
- A click gives some cell just when its point is on the board. Off the board, a drag returns the same
  view, and neither call grows anything. A drag always keeps the view's segments and zoom.
- A drag that's beyond the plane's 0.98 returns the same view too, and grows nothing. Where that limit
  falls with a zoom other than 1 is only tested.
- A fill fails just when its radius isn't at least 0 and under 1, and then it grows nothing.
  Otherwise the center is first, and no cell is listed twice.
- With a zoom of 1, the zoom's formula changes no point and no radius, not even by rounding.
- A cell starts with no value, and a value stays on its cell until you change or remove it. Growth
  and changes to other cells leave it alone, and `occupied` lists just the cells that have one.

For the plane and every hyperbolic tiling, but not for the five spheres:
- If you asked for n cells at a corner, n steps around any corner bring you back to where you
  started, in either direction.
- The tiling never closes: every cell has a neighbor whose address is one step longer.
- No list of edges that leads to a cell is shorter than its address. That the address itself leads
  there is only tested.

Nothing else about the picture is proved. Where outlines are drawn at any zoom, which cell a click
gives, where a drag goes and which other cells a fill has are only tested.

The proofs cover calls that return, and are checked for particular types of value, such as Text. That
no call panics or runs forever on valid input is only tested. The laws about several calls are in
proved.stet.

## What's checked at run time
These panic if they fail:
- Each corner has exactly the requested number of cells when it's finished. That's checked at every
  gluing, and it's proved that no finished corner escapes the check.
- A sphere never has more than its 4, 6, 8, 12 or 20 cells. That's checked at every new cell, and
  it's proved that none escapes the check.
- No edge is glued twice, which the proofs about crossing back and about corners rely on.
- A route ends where you asked.
- A view's rotation is finite, it has at least one segment, its offset is under 1, and its zoom is
  from 0.25 to 10.
- The tiling has the cells and edges that you pass. It can't tell which tiling a cell came from.

## What's only tested
- Two different places are never one cell, and any two routes to one place end in one cell, where
  the proof only goes around a single corner. Both are compared with an exact model made of rotation
  matrices, for all shapes up to 12 sides and 12 at a corner, and on scattered and long walks for
  the smaller ones.
- The five spheres close up. Every step is tried from every set of gluings that growth can reach.
- Rings hold just the cells at their distance and go counterclockwise, routes are shortest, and a
  cell's address leads to it.
- Addresses, the order of a ring and the choice among shortest routes don't depend on what's been
  grown.
- Edge numbers and addresses stay as users saved them. Every edge of the spheres is pinned, and
  hundreds of cells in each of 22 other shapes.
- Outlines lie on the disk and meet along their edges, to within rounding. Their borders follow
  those edges, and a pan doesn't spin the picture. A sphere's borders cover the disk, apart from
  where the straight segments cut off its rim.
- A click gives the cell whose middle is nearest. With the default segments, a point that's more
  than 0.02 from the rim and from every true edge is inside that cell's borders and no other's.
- A drag that's in reach carries its place along the shortest line without spinning, dragging back
  undoes it, and the new center is under the middle of the disk. Outlines still meet after 100,000
  drags, and with a sphere's far point on or near an edge or a corner.
- A drag returns a view that can be clicked and drawn, and a fill leaves no hole, even if the offset
  is within rounding of 1.
- After its center, a fill has just the cells that come within its radius, in an order that doesn't
  depend on what's been grown. The offset can be inside the center or not.
- A zoom moves outlines, clicks and fills as its formula says. At any zoom, outlines still meet,
  clicks still agree with the borders, and a drag leaves its place under the pointer.
