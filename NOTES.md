# Notes

## Open questions
None.

## Rules that always hold
1. If I cross an edge and cross back, I'm in the cell that I left, and a cell's neighbors never change.
2. Every finished corner has exactly the number of cells that I asked for.
3. One place is one cell, however I get there and however far out it is. No floating-point number
   has a say in that.
4. A sphere closes up and stops growing. The other tilings never close.
5. What I attach to a cell stays on that cell until I change it.
6. A ring holds just the cells at that distance, and no route is shorter than the one I'm given.
7. Outlines lie on the disk and meet their neighbors' outlines, whichever cell is in the middle.
8. What I click is what I see. In any view with the default segments, a point that's more than 0.02
   from the rim and from every true edge is inside the borders of the cell that a click gives, and
   of no other.
9. However far I drag, one place is still one cell with its value, and outlines still lie on the
   disk and meet.
10. A zoom of 1 changes no picture and no answer, not even by rounding.
11. At any zoom, a drag that's in reach leaves the place that I took hold of under the pointer.
12. A drag that's out of reach changes nothing and grows nothing.
13. A drag on an accepted view never panics, so long as memory lasts.
14. In any view that's accepted, a fill has every cell that comes within its radius.

The rules about the picture hold to within rounding, and README.md says where that can be seen.

## Other rules
- Distance counts edges crossed, so two cells that share only a corner aren't neighbors.
- Edge 0 of every cell but the origin leads one ring nearer to the origin.
- Edge numbers and addresses get saved by users, so they mustn't change between versions.
- `cell_at` accepts any list of edges, shortest or not. If a number isn't an edge, it returns none.
- Where a ring starts, and which of several shortest routes I get, don't depend on what's grown.
- A route ignores what's attached to cells, so it doesn't avoid obstacles.
- Past the far side of a sphere, `ring` is empty, and `rings` and `outlines` stop early.
- No cell is grown before the cells between it and the origin, but a step needn't grow a whole ring.
- A view draws as few segments as it's asked for. With one, three cells of an icosahedron come out
  inside out, under the far cell. With up to three, a `middle` can lie outside its border. Zoomed
  in with under 8, the thin cells near the rim can overlap.
- On a sphere, the cell that holds the far point has two borders, its edges and the rim. If the far
  point is its middle, its `middle` is (1, 0). If it's a corner, each cell there borders part of the
  rim. An edge that passes through or near it runs along the rim, however few the segments.
- Only a dragged or zoomed view gives an edge more points than its segments call for. A zoom keeps
  the points that an edge has, and adds one only where a line would stray from the true edge by more
  than 0.019, or less with more segments. With under 8 segments, it adds none.
- Where a zoom would push a far cell's edges across the lines of its rim, the rim gets more points.
- A view that's dragged to within 1e-10 of its center's middle counts as not dragged.
- A click goes by the true edges, whatever the segments. Within rounding of an edge or a corner, it
  gives any cell that touches it.
- A drag slides the board without spinning, along the shortest line between the two places, or any
  line if they're opposite on a sphere. Dragging straight back restores the picture after one drag,
  but not after a long run of them.
- A dragged view keeps its segments, and its center is the cell under the middle of the disk. Its
  rotation turns it about the middle of the disk, and a pan slides the neighbor's middle there.
- A point that's more than 0.995 from the middle, or isn't finite, is off the board. A click there
  gives no cell, a drag from or to there returns the same view, and neither grows anything.
- In the plane, a drag is also out of reach if either point shows a place that a zoom of 1 would draw
  more than 0.98 from the middle. It isn't cut short at that limit. Clicks and fills have no such limit.
- If rounding leaves a drag no usable place to go, it returns the same view. It may have grown cells.
- A fill gives the center first, even if it's out of reach, and then each other cell that has some
  part within its radius, once. The order doesn't depend on what's grown. It fails unless the radius
  is at least 0 and under 1.
- A cell that just touches a fill's circle, to within rounding, is in the fill.
- In a hyperbolic tiling, clicks, drags and fills are as quick and precise far out as at the origin.
- A view's zoom is 1 unless I say. One that isn't from 0.25 to 10 panics, as no segments does.
- A zoom of z draws the place from radius r in the same direction at (2/π) · arctan(z · tan(πr/2)).
  Each point of an outline moves with its place, and so does its middle.
- A click's or a drag's points, a fill's radius and the 0.995 are measured in the zoomed picture.
- Drags and pans keep the zoom. Changing it leaves the same place under the middle of the disk, and
  setting it back restores the picture.
