// An exact model of a tiling, which counts no corners and uses none of the package's code.
//
// A side is the rotation of space that carries the origin's edge 0 onto it. Two rotations generate
// them all: one edge counterclockwise about the cell's center, and a half turn about the middle of
// the edge. They're 2 by 2 matrices whose entries need roots of unity, so the model works modulo a
// prime that has those roots. Two places could collide there, but with about 2^62 of them to choose
// from, they don't in a test.

// This is 1 more than a multiple of 2n for each n up to 12, and `generator` is a primitive root.
const prime = 2_147_412_961
const generator = 13

pub data Matrix { a: Int, b: Int, c: Int, d: Int }

pub const start = Matrix { a: 1, b: 0, c: 0, d: 1 }

fn reduced(n: Int) -> Int { n.floor_mod(prime) }

fn power(base: Int, exponent: Int) -> Int {
  if exponent == 0 { return 1 }
  half = power(reduced(base * base), exponent / 2)
  if exponent % 2 == 0 { half } else { reduced(half * base) }
}

fn reciprocal(n: Int) -> Int { power(reduced(n), prime - 2) }

fn Matrix.times(self, other: Matrix) -> Matrix {
  Matrix {
    a: reduced(@a * other.a + @b * other.c),
    b: reduced(@a * other.b + @b * other.d),
    c: reduced(@c * other.a + @d * other.c),
    d: reduced(@c * other.b + @d * other.d),
  }
}

fn Matrix.inverse(self) -> Matrix { Matrix { a: @d, b: reduced(-@b), c: reduced(-@c), d: @a } }

pub data Model { sides: Int, turn: Matrix, flip: Matrix }

pub fn Model.new(sides: Int, meeting: Int) -> Model {
  require 3 <= sides <= 12, 3 <= meeting <= 12

  // The flip has trace 0, so it's a half turn. Its product with the turn has the trace of a
  // rotation that comes back after `meeting` times.
  root = power(generator, (prime - 1) / (2 * sides))
  corner_root = power(generator, (prime - 1) / (2 * meeting))
  a = reduced(reduced(corner_root + reciprocal(corner_root)) * reciprocal(root - reciprocal(root)))
  Model {
    sides,
    turn: Matrix { a: root, b: 0, c: 0, d: reciprocal(root) },
    flip: Matrix { a, b: 1, c: reduced(-1 - a * a), d: reduced(-a) },
  }
}

// Turns that many edges counterclockwise, and crosses.
pub fn Model.step(self, side: Matrix, edges: Int) -> Matrix {
  var turned = side
  for _ in 0..edges % @sides { turned = turned.times(@turn) }
  turned.times(@flip)
}

// Names a side's cell by the rotation about its center, which is the same for all of its sides.
pub fn Model.cell(self, side: Matrix) -> Matrix { side.times(@turn).times(side.inverse()) }

// Returns the cells at each distance from the start, each as the turns of a walk that reaches it.
pub fn Model.rings(self, radius: Int) -> List<List<List<u8>>> {
  var found: List<(Matrix, List<u8>)> = [(start, [])], seen = Set.of([@cell(start)]), done = 0
  while done < found.size and found[done].1.size < radius {
    (side, turns) = copy found[done]
    for edges in 0..@sides {
      next = @step(side, edges)
      if seen.add(@cell(next)) { found.push((next, turns + [u8(edges)])) }
    }

    done += 1
  }

  walks = found.map(((_, turns)) => turns)
  longest = walks[walks.size - 1].size
  List.filled_by(longest + 1, steps => walks.filter(turns => turns.size == steps))
}
