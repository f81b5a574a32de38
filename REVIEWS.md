# Reviews
The owner has since settled each question below. README.md and NOTES.md say what holds today.

## 2027-01-07: the whole package, after zooming was added
**No bug found.**

I tried it from a separate program that imports the package:
- Clicks against borders, in about 23,000 views of 23 shapes, from 3, 3 to 100, 100 and 4, 1000. They
  were plain, dragged and zoomed, many with a corner, an edge or a sphere's far point at or near the
  middle or the rim. The worst point that was painted wrongly was 0.019 from an edge, where the rule
  allows 0.02. Neighbors' edges met to 2e-10.
- Spheres with 1 to 100,000 segments, at any zoom. Only the gaps that NOTES.md names showed up.
- 3,400 fills against finely drawn outlines of their cells and those cells' neighbors, and against
  single outlines. No cell was missing or plainly extra.
- 128,000 drags at changing zooms, many from rim to rim. None lost its cell, and the place stayed
  within 4e-9 of the pointer. Dragging back was out by at most 2e-5, with 1,000 sides.
- Rings, distances, routes and addresses against each other in 49 shapes, grown in two orders. Also
  walks of 40,000 steps, and distances between cells restored from addresses of 100,000 edges.
- README.md's three examples, some of its cell counts for the plane, and the demo with odd arguments.

### For the owner to decide
README.md warns of each of these, but they could still hurt a user.
1. **Should the plane limit how far one drag can reach?** In 4, 4 with a zoom of 0.25, three drags
   from (0.7035, 0.7035) to (-0.7035, -0.7035) grew 24,930,049 cells, in 4 s and 1.5 GB that's never
   freed. A player can do that with three swipes, unless the game ignores the pointer near the rim.
2. **Should a view be refused, or put right, when its offset is outside its center?** It can get there
   without the user touching the offset, if a game changes shape and keeps its view. In 8, 8, drag
   from (0.6, 0) to (0, 0), which leaves the origin as the center, and use that view in a new 7, 3. A
   fill of 0.3 gives one cell where five are in reach, with no warning. It leaves out [0], which a
   click at (0, 0) gives.
3. **Should a huge number at a corner be limited?** Someone may use one to stand for infinity. With 3
   sides and a billion at a corner, drag to (0, 0) from the point at radius 0.9 and 60 degrees, and
   then click at (0.3, 0.1). After five such drags the click grows 1.4 million cells, and after six
   it grows 12.8 million, in 4 s.

I also saw the gaps that the owner has already accepted: another tiling's cell gets the wrong value,
one segment paints much of a sphere wrongly, and a distance of 10,000 steps among squares
takes 3 s and 1.5 GB.

## 2027-01-07: a second review of the same code, where the first didn't look
**No bug found.**

Again I tried it from separate programs that import the package:
- A release of a command and of a web page that use it. In the page's test, drags, fills and routes in
  nine shapes gave the same answers as the native build.
- A zoom of 1 against the commit before zooming, in 4,900 views of 49 shapes. Every number was the same.
- 400,000 reads, changes, edits in place and removals of values against a plain map, with copies taken
  along the way. Also values that are optional, unique, not a number or another tiling.
- 30,000 pans of dragged, turned and zoomed views in 56 shapes, against the drag that should match. And
  8,400 views that were saved by address and restored in a new tiling, which all drew the same fill.
- 440,000 views from drags between round, tiny or exactly drawn points, with 1 to 16 segments. None
  panicked, left the disk or had edges that didn't meet.
- 960,000 clicks against borders, with up to a million cells at a corner or 1,000 sides. The worst point
  that was painted wrongly was 0.018 from an edge, where the rule allows 0.02.
- The lines of the default view in 1,300 shapes. With triangles that meet 80 or more at a corner, some
  stray 0.021 to 0.033 from their edges, but too near the rim to break the rule about clicks.
- Routes between cells up to 200 steps apart, after walks of 2,500 steps in the plane and 100,000 in
  hyperbolic shapes, and restored only by address. The slowest took 15 ms.

### For the owner to decide
The three questions above still stand, and these are new.
1. **Should README.md warn that a long run of drags can't be retraced?** In 7, 3, drag from (0.5, 0.2)
   to (-0.3, 0.4) n times, and then from (-0.3, 0.4) to (0.5, 0.2) n times. With n = 10, the origin is
   back in the middle to within 1e-7. With 18 the center is 2 steps from the origin, and with 30 it's
   48 steps away, with no warning. 5, 4 is similar, and 4, 4 and 5, 3 came home after 50. I don't count
   it as a bug, since I read "dragging straight back restores the picture" as being about one drag,
   and a hyperbolic plane magnifies any rounding. But a game that undoes drags by reversing them would
   lose its player, where one that keeps the earlier views wouldn't.
2. **Should README.md say that drags get less precise in huge shapes?** It says that only memory limits
   the sizes. In 100000, 100000, one of 1,200 random drags left a neighbor of the held cell under the
   pointer, and so did one of 24,000 among triangles with the largest Int at a corner. None did in
   10000, 10000 or in 3, 1000000.
