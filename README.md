# tilings

This Stet package makes boards for games and diagrams that need more room than a flat grid has. You
say how many sides a cell has and how many cells meet at a corner, so "7, 3" means heptagons that
meet in threes. That decides whether the board is a sphere, the plane or the hyperbolic plane. Cells
are grown as you reach them, and keep their exact identity however far you go.

Add it to your project with `stet add DIR local/tilings`, where DIR is this folder.

## Making a board and drawing a route

```stet
import local/tilings { Tiling, View, origin }

fn main() {
  var board = Tiling<Text>(7, 3)  // Seven-sided cells, three at each corner.

  // Leave the origin by its edge 0, and the next cell by its edge 3.
  cave = board.neighbor(board.neighbor(origin, 0), 3)
  board.set(cave, "gold")

  route = board.route(origin, cave)
  Console.print("The board is {board.geometry()}, and the gold is {route.edges.size} steps away.")

  for cell in route.cells {
    outline = board.outline(View {}, cell)
    place = "({outline.middle.x.to_fixed(2)}, {outline.middle.y.to_fixed(2)})"
    content = board.get(cell) else "floor"
    Console.print("Draw {content} at {place}, inside {outline.borders[0].size} points.")
  }
}
```

It prints:

```text
The board is hyperbolic, and the gold is 2 steps away.
Draw floor at (0.00, 0.00), inside 56 points.
Draw floor at (0.50, 0.00), inside 56 points.
Draw gold at (0.78, -0.11), inside 56 points.
```

Every point is on the unit disk, with y up. An outline has the cell's `middle`, its `edges`, and the
`borders` to fill. The hyperbolic plane is drawn as the Poincaré disk, the sphere with its far point
spread around the rim, and the plane as if through a fisheye lens.

demo/main.stet turns outlines into an SVG picture of a walk and the way home. Build it with
`stet build demo/main.stet -o tmp/demo`, and run `tmp/demo 7 3 > tmp/heptagons.svg` to draw 617
cells. Try `5 4`, `6 3` and `3 5` too.

## Clicking, dragging and zooming
The pointer uses the same coordinates as outlines do.

```stet
import local/tilings { Point, Tiling, View }

fn main() {
  var board = Tiling(7, 3), view = View {}

  // As the player drags, pass where the pointer was and where it is now.
  view = board.dragged(view, Point { x: 0.5, y: 0.2 }, Point { x: -0.3, y: 0.4 })
  Console.print("The center is now {board.address(view.center)}.")

  if board.cell_under(view, Point { x: -0.3, y: 0.4 }) is some(cell) {
    Console.print("The player clicked {board.address(cell)}.")
  }

  // A fill returns the outline of every cell that comes within a radius of the middle.
  Console.print("Draw {board.outlines_within(view, 0.9).size} cells.")

  // A zoom that isn't from 0.25 to 10 panics, so stop at those limits.
  view = View { ..view, zoom: (view.zoom * 2.0).clamp(0.25, 10.0) }
  Console.print("Zoomed in, draw {board.outlines_within(view, 0.9).size} cells.")
}
```

It prints:

```text
The center is now [0, 4].
The player clicked [0].
Draw 91 cells.
Zoomed in, draw 43 cells.
```

A `View` has five fields. To save one, save its center's address and the other four.
- `center` is the cell that the picture is drawn around. It starts as `origin`.
- `rotation` turns the picture, in radians. In curved space, dragging around a loop turns it too.
- `segments` is how many straight lines each curved edge is drawn with. It starts as 8. A dragged or
  zoomed view adds points where it needs them, so don't count on `segments + 1`.
- `offset` is the place that's under the middle of the disk, measured from the center. A drag sets
  it. If you set it yourself, or keep a view when you change shape, it can be outside the center.
- `zoom` is how many times as large the very middle looks. It starts as 1. It works like a lens, so
  the rim stays where it is, and the same place stays under the middle.

## Calls
A `Side` is a cell and one of its edges, which are numbered counterclockwise from 0. Reaching a cell
may grow it, so most calls need a tiling that you can edit.

| Call | What it does |
|-|-|
| `Tiling<T>(sides, meeting)` | Starts with one cell, `origin`. It fails if either number is under 3. Leave out `<T>` if there's no data. |
| `geometry()`, `shape()`, `size()` | Return `:spherical`, `:flat` or `:hyperbolic`, the two numbers, and how many cells have been grown. |
| `has(cell)` | Says whether this tiling has grown a cell with that cell's number. |
| `get(cell)`, `set(cell, value)`, `remove(cell)`, `occupied()` | Read, change and list what's attached to cells. |
| `neighbor(cell, edge)`, `neighbors(cell)` | Return the cell across one edge, or across each. |
| `cross(side)`, `turned(side, edges)` | Walk with a heading. `cross` returns the side that you came in by. |
| `ring(center, distance)`, `rings(center, radius)` | Return the cells at one distance, or at each, counterclockwise. |
| `distance(from, to)`, `route(from, to)` | Return the fewest steps, or a shortest route's cells and edges. |
| `address(cell)`, `cell_at(address)` | Turn a cell into a list of edges that you can save, and back. Addresses and edge numbers don't change between versions. |
| `outline(view, cell)`, `outlines(view, radius)` | Draw one cell, or that many rings around the center. |
| `outlines_within(view, radius)` | Draws the center, even if it's out of reach, and then each other cell that comes within a radius of the middle. It fails with `InvalidRadius` unless that's at least 0 and under 1. |
| `cell_under(view, point)` | Returns the cell at a point, going by its true, curved edges. |
| `dragged(view, from, to)` | Slides the place at one point to another, along the shortest line and without spinning. The new center is the cell under the middle of the disk. |
| `panned(view, edge)` | Slides the middle of one of the center's neighbors to the middle of the disk, without spinning. |

## Costs and limits
**A cell belongs to its own tiling.** Another tiling, even a copy made before the cell was grown, can
take it for a different cell without any warning, so use its address there.

**Misuse panics.** A tiling has to have the cells and edges that you pass. A view needs a finite
rotation, at least one segment, an offset whose length is under 1, and a zoom from 0.25 to 10.

**The board ends 0.995 from the middle.** Beyond that, or at a point that isn't finite, a click gives
none and a drag returns the same view. In the plane, a drag also returns the same view if either
point shows a place that a zoom of 1 would draw beyond 0.98. That's about 0.96 with a zoom of 0.5,
and 0.92 with 0.25. The pointer, a fill's radius and the 0.995 are measured in the zoomed picture.

**Few segments draw badly.** With under 4, a thin cell can be misshapen. Near the rim of a sphere or
a zoomed-in view, cells can overlap by a sliver, or by more with under 8 segments.

**Cells are never freed.** Each takes 32 bytes and 8 more for each side, and a million take about a
third of a second to grow. An outline takes over a kilobyte. Only memory limits the sizes.

**In the hyperbolic plane, distance is cheap and area is costly.** Walks and routes of a million
steps are fine, and clicks, drags and fills are as quick and precise far out as at the origin. But
ring 13 of the heptagons has 849,751 cells. A fill has about ten times the cells for each 9 in its
radius, such as 85 heptagons at 0.9 and 1,079 at 0.99, and about doubles when the zoom is halved.

**In the plane, distance is costly.** A cell that's n steps from the origin can need about n²/4
others, so limit the length of an address that someone sends you. A route or a distance of n steps
can need as many for a moment, though between nearby cells it's quick anywhere. One drag grows under
12,000 cells in a new tiling, but drags add up: twelve of the longest in one direction grow 1.6
million, and 47 grow 25 million, or 1.6 GB.

**The plane is also costly near the rim,** and four times as costly whenever the zoom is halved. So
fill it to about 0.95, or to 0.9 with a zoom of 0.5, and 0.8 with 0.25. These are the most cells that
one call needs in a new tiling of squares. Triangles and hexagons are similar.

| Radius | A click | A fill | A click, zoomed to 0.25 | A fill, zoomed to 0.25 |
|-|-|-|-|-|
| 0.9 | 144 | 753, in 2 ms | 1,900 | 11,000, in 50 ms |
| 0.99 | 11,000 | 71,000, in 0.2 s | 180,000 | 1.1 million, in 3 s |
| 0.995 | 45,000, in 10 ms | 284,000, in 1 s | 720,000, in 0.1 s | 4.5 million, in 16 s and 6.5 GB |

**To undo drags, keep your earlier views.** Dragging straight back undoes one drag, but the
hyperbolic plane magnifies the rounding in a long run of them. In 7, 3, thirty drags out and thirty
back can end 48 steps from the origin. Rounding never affects which cell is which.

**For exact drags, keep to 1,000 sides and 1,000 at a corner.** Beyond those, a drag can leave a
neighbor under the pointer, in place of the cell that it took hold of. If rounding leaves it no place
to go, it returns the same view, though it may have grown cells. With millions at a corner, a click,
a drag or a fill that has to get past one is slow, and with billions it can fill memory.

**Keep an offset away from 1.** Very near it, drags lose precision in any hyperbolic shape. Within
about 1e-12, clicks, fills and outlines can disagree about where the view is. Nearer still, `outline`
can draw a cell that's far from the center outside the disk, or crash.

## What's proved
For every shape:
- A tiling is refused just when a number is under 3. Otherwise it has the shape that you asked for
  and keeps it, and `geometry` is the one that the angles at a corner call for.
- Crossing an edge and crossing back returns to the same cell, and an edge always leads to the same
  neighbor, whatever calls are made in between.
- `neighbors` lists the cell across each edge, in order. `turned` stays in its cell, and moves on by
  the number of edges that you ask for.
- A pan's new center is across the edge that you name. It keeps the view's segments and zoom, and
  clears its offset.
- Each step of a route crosses the edge that it names, and the first starts where you asked.
- `cell_at` crosses the edges that you give it, in turn. It returns none just when a number isn't an
  edge, and then it grows nothing.
- A click gives some cell just when its point is on the board. Off the board, a drag returns the same
  view, and neither call grows anything. A drag always keeps the view's segments and zoom.
- A drag that's beyond the plane's 0.98 returns the same view too, and grows nothing. Where that limit
  falls with a zoom other than 1 is only tested.
- A fill fails just when its radius isn't at least 0 and under 1, and then it grows nothing.
  Otherwise the center is first, and no cell is listed twice.
- With a zoom of 1, the zoom's formula changes no point and no radius, not even by rounding.
- A cell starts with no value, and a value stays on its cell until you change or remove it. Growth
  and changes to other cells leave it alone, and `occupied` lists just the cells that have one.

For the plane and every hyperbolic tiling, but not for the five spheres:
- If you asked for n cells at a corner, n steps around any corner bring you back to where you
  started, in either direction.
- The tiling never closes: every cell has a neighbor whose address is one step longer.
- No list of edges that leads to a cell is shorter than its address. That the address itself leads
  there is only tested.

Nothing else about the picture is proved. Where outlines are drawn at any zoom, which cell a click
gives, where a drag goes and which other cells a fill has are only tested.

The proofs cover calls that return, and are checked for particular types of value, such as Text. That
no call panics or runs forever on valid input is only tested. The laws about several calls are in
proved.stet.

## What's checked at run time
These are checked on every call, which panics if one fails:
- Each corner has exactly the requested number of cells when it's finished, and a sphere never has
  more than its 4, 6, 8, 12 or 20 cells. It's proved that no corner or cell escapes those checks.
- No edge is glued twice, which the proofs about crossing back and about corners rely on.
- A route ends where you asked.

## What's only tested
- Two different places are never one cell, and any two routes to one place end in one cell. Both are
  compared with an exact model, for all shapes up to 12 sides and 12 at a corner.
- The five spheres close up, in every order of growth.
- Rings hold just the cells at their distance and go counterclockwise, routes are shortest, and a
  cell's address leads to it.
- Addresses, the order of a ring or a fill, and the choice among shortest routes don't depend on
  what's been grown. Edge numbers and addresses stay as users saved them.
- Outlines lie on the disk and meet along their edges, to within rounding, at any zoom and after
  100,000 drags. Their borders follow those edges, and a sphere's cover the disk.
- A click gives the cell whose middle is nearest. With the default segments, a point that's more
  than 0.02 from the rim and from every true edge is inside that cell's borders and no other's.
- Drags, pans and zooms move the picture as this page says, and a drag always returns a view that
  can be clicked and filled.
- After its center, a fill has just the cells that come within its radius, whatever the offset.

## Finding your way in the source
tilings.stet has the calls, and each file in core/ begins by saying what its job is. Each file in
tests/ is named for its subject, and tests/helpers/ has what they share. test/scale.stet tries the
largest sizes.
