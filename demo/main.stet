// Wanders away from the origin, and prints an SVG picture of the tiling from where the walk ends.
// Home is red, the trail is gold, and a line shows the shortest way back.
//
// The arguments are the number of sides, and the number of cells at a corner.

import markup
import tilings { Outline, Point, Side, Tiling, View, origin }

table Mark | color: Str {
  home     | "#d1495b"
  trail    | "#edae49"
}

// With more sides than this, a picture shows one round cell and nothing else.
const max_sides = 100

const ring_colors: List<Text> = ["#f4f1e8", "#a8d0d4", "#5b9ea6"]

fn main() -> u8 {
  [some(sides), some(meeting)] = Env.args().map(arg => arg.to_int()) else return usage()
  if sides > max_sides { return usage() }

  var board = Tiling<Mark>(sides, meeting)
  var side = Side { cell: origin, edge: 0 }
  for turn in [0, sides / 2, -1, sides / 2, 1] {
    side = board.cross(board.turned(side, turn))
    board.set(side.cell, :trail)
  }

  board.set(origin, :home)
  Console.print(picture(edit board, View { center: side.cell, segments: 16 }).text())
  0
}

fn usage() -> u8 {
  Log.line("usage: demo SIDES MEETING, with at most {max_sides} sides, as in: demo 7 3")
  2
}

fn picture(edit board: Tiling<Mark>, view: View) -> Html {
  // Hyperbolic rings grow exponentially, so stop before they get too large.
  var radius = 0
  while radius < 20 and board.ring(view.center, radius).size * board.shape().sides < 2500 {
    radius += 1
  }

  var cells = List<Html>()
  for outline in board.outlines(view, radius) {
    ring = board.distance(view.center, outline.cell)
    color = board.get(outline.cell)?.color else ring_colors[ring % ring_colors.size]
    cells.push("<path d='{path(outline)}' fill='{color}'/>\n")
  }

  way_home = board.route(view.center, origin).cells.map(cell => board.outline(view, cell).middle)
  """
    <svg xmlns='http://www.w3.org/2000/svg' viewBox='-510 -510 1020 1020'>
    <circle r='500' fill='#22333b'/>
    <g stroke='#22333b' stroke-width='0.7' stroke-linejoin='round'>
    {cells}</g>
    <polyline points='{coordinates(way_home)}' fill='none' stroke='#22333b' stroke-width='5'/>
    </svg>
    """
}

fn path(outline: Outline) -> Text {
  outline.borders.map(border => "M {coordinates(border)} Z").join(" ")
}

// SVG's y axis points down.
fn coordinates(points: [Point]) -> Text {
  points.map(point => "{(point.x * 500.0).to_fixed(1)},{(point.y * -500.0).to_fixed(1)}").join(" ")
}
