import ./detail { Detail }
import ./view { View }

// Adds the points that a dragged view would.
fn refined(geometry: Geometry, points: [Point], segments: Int) -> List<Point> {
  dragged = View { segments, offset: Point { x: 0.1, y: 0.0 } }
  tracer = Detail(geometry, dragged).before_lens else return copy points
  tracer.refined(points)
}

test "a long hyperbolic edge follows its circle, unless few segments were asked for" {
  // The line between these two points of the rim is a quarter of the unit circle around (1, 1).
  (a, b, center) = (unit(0.0), unit(pi / 2.0), Point { x: 1.0, y: 1.0 })
  line = refined(:hyperbolic, each([a, b], [b, a]), 8)
  expect line.size == 9
  expect line.all(point => length(difference(point, center)).is_near(1.0, 1e-12))
  expect line.all(point => length(point) <= 1.0)
  expect refined(:hyperbolic, [a, b], 7) == [a, b]
}

test "an edge through the far point takes the same half of the rim in both directions" {
  angle = each(0.0, 1.0, pi / 2.0, pi, -2.0)
  (a, b) = (scaled(unit(angle), 0.8), scaled(unit(angle + pi), 0.7))
  segments = each(1, 8, 64)
  (there, back) = (refined(:spherical, [a, b], segments), refined(:spherical, [b, a], segments))
  expect there.size == back.size and there.size > 10
  expect there[1..there.size - 1].all(point => length(point).is_near(1.0, 1e-12))
  for i, point in back.reversed() { expect length(difference(point, there[i])) < 1e-12 }
}
