# Notes

## Open questions
- **Are cells with two sides, or corners with two cells, wanted?** They make degenerate tilings of
  the sphere, in which two cells share several edges. For now both numbers have to be at least 3.
- **Does "ring by ring" mean that a step has to grow a whole ring?** It's taken to mean that no cell
  is grown before the cells between it and the origin. Whole rings are grown only when they're
  asked for, since otherwise 30 steps among seven-sided cells would need trillions of them.
- **How do the sphere and the plane go on a disk?** The spec doesn't say. Each is shown whole, so
  the plane looks as it would through a fisheye lens.
- **Should a view insist on enough segments?** It draws as few as it's asked for. With one, three
  cells of an icosahedron come out inside out, under the far cell. With up to three, a `middle` can
  lie outside its border. Refusing or raising the number would cost users their plain polygons.
- **Does the plane need long journeys?** Counting around corners grows every cell on a shortest
  route back to the origin, so 10,000 diagonal steps among squares grow 25 million cells (1.6 GB).
  A long address can fill memory. Whole-number coordinates would avoid that, but aren't counting.
- **Should a tiling refuse another tiling's cell?** A cell is just a number, so one from another
  tiling, or from a copy that grew differently, can name a different place and get its value.
  Telling them apart would take a tag on every cell, and a rule for copies.

## Rules that always hold
1. If I cross an edge and cross back, I'm in the cell that I left, and a cell's neighbors never change.
2. Every finished corner has exactly the number of cells that I asked for.
3. One place is one cell, however I get there and however far out it is. No floating-point number
   has a say in that.
4. A sphere closes up and stops growing. The other tilings never close.
5. What I attach to a cell stays on that cell until I change it.
6. A ring holds just the cells at that distance, and no route is shorter than the one I'm given.
7. Outlines lie on the disk and meet their neighbors' outlines, whichever cell is in the middle.

## Other rules
- Distance counts edges crossed, so two cells that share only a corner aren't neighbors.
- Edge 0 of every cell but the origin leads one ring nearer to the origin.
- Edge numbers and addresses get saved by users, so they mustn't change between versions.
- `cell_at` accepts any list of edges, shortest or not. If a number isn't an edge, it returns none.
- Where a ring starts, and which of several shortest routes I get, don't depend on what's grown.
- A route ignores what's attached to cells, so it doesn't avoid obstacles.
- Past the far side of a sphere, `ring` is empty, and `rings` and `outlines` stop early.
- On a sphere, the cell that's opposite the view's center has two borders, its edges and the rim, and
  its `middle` is (1, 0). A tetrahedron has a corner there, so three cells each border part of the rim.
