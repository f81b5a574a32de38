# Notes

## Open questions
**Should `outline` be mended for an offset that's within about 1e-14 of 1?** It can then draw a cell
that's far from the center outside the disk, against rule 7, or overflow the stack. To see the crash,
take 3, 100 with an offset of (-0.9999999999999996, 0), and ask for the outline of the cell under
(0, 0). A fill avoids this by `reflected_into_disk`. Doing the same in `outline` would change points
that it returns today, so it's been left for the owner to decide.

## Rules that always hold
1. If I cross an edge and cross back, I'm in the cell that I left, and a cell's neighbors never change.
2. Every finished corner has exactly the number of cells that I asked for.
3. One place is one cell, however I walk or drag there and however far out it is. No floating-point
   number has a say in that.
4. A sphere closes up and stops growing. The other tilings never close.
5. What I attach to a cell stays on that cell until I change it.
6. A ring holds just the cells at that distance, and no route is shorter than the one I'm given.
7. Outlines lie on the disk and meet their neighbors' outlines, whichever cell is in the middle and
   however far I've dragged.
8. What I click is what I see. In any view with the default segments, a point that's more than 0.02
   from the rim and from every true edge is inside the borders of the cell that a click gives, and
   of no other.
9. At any zoom, a drag that's in reach leaves the place that I took hold of under the pointer. One
   that's out of reach changes nothing and grows nothing.
10. A drag on an accepted view never panics, so long as memory lasts.
11. In any view that's accepted, a fill has every cell that comes within its radius.

The rules about the picture hold to within rounding, and README.md says where that can be seen.

## Other rules
These are the ones that neither SPEC.md nor README.md gives.

### Cells and routes
- Distance counts edges crossed, so two cells that share only a corner aren't neighbors.
- Edge 0 of every cell but the origin leads one ring nearer to the origin.
- A route ignores what's attached to cells, so it doesn't avoid obstacles.
- Past the far side of a sphere, `ring` is empty, and `rings` and `outlines` stop early.
- No cell is grown before the cells between it and the origin, but a step needn't grow a whole ring.

### Outlines
- A view draws as few segments as it's asked for. With one, three cells of an icosahedron come out
  inside out, under the far cell. With up to three, a `middle` can lie outside its border.
- Only a dragged or zoomed view gives an edge more points than its segments call for. A zoom keeps
  the points that an edge has, and adds one only where a line would stray from the true edge by more
  than 0.019, or less with more segments. With under 8 segments, a zoom adds none, and a drag adds
  them only on the far half of a sphere.
- On a sphere, the cell that holds the far point has two borders, its edges and the rim. If the far
  point is its middle, its `middle` is (1, 0). If it's a corner, each cell there borders part of the
  rim. An edge that passes through or near it runs along the rim, however few the segments.
- Where a zoom would push a far cell's edges across the lines of its rim, the rim gets more points.

### Clicks, drags, fills and zooms
- Within rounding of an edge or a corner, a click gives any cell that touches it.
- A drag between opposite places of a sphere can take any of the lines between them.
- A view that's dragged to within 1e-10 of its center's middle counts as not dragged.
- A view's rotation turns it about the middle of the disk, even after a drag.
- A cell that just touches a fill's circle, to within rounding, is in the fill.
- A zoom of z draws the place from radius r in the same direction at (2/π) · arctan(z · tan(πr/2)).
  An outline's points and its middle move with their places, and setting the zoom back restores them.
