// Cuts triangles out of a polygon, and measures what's left.
import ./geometry { Bounds, Point }

// Cuts fall between whole feet, so these corners are floats.
data Vertex { x: F64, y: F64 }
Vertex is vector

type Piece = List<Vertex>

pub type Triangle = [Point; 3]

// What's left of a polygon, as pieces that don't overlap.
pub type Remainder { pieces: List<Piece>, bounds: Bounds }

// Anything under this many square feet is rounding error.
const sliver = 1e-6

pub fn Remainder.new(outline: [Point]) -> Remainder {
  Remainder { pieces: [clockwise(outline)], bounds: Bounds.around(outline) }
}

pub fn Remainder.square_feet(self) -> F64 { @pieces.sum(piece => signed_area(piece)) }

pub fn Remainder.cut_out(edit self, triangles: [Triangle]) {
  for triangle in triangles {
    if not @bounds.meets(Bounds.around(triangle)) { continue }
    hole = clockwise(triangle)
    if signed_area(hole) > 0.0 { @pieces = @pieces.flat_map(piece => outside_of(hole, piece)) }
  }
}

// Slices off what's beyond each side of a convex hole in turn. What remains was inside it.
fn outside_of(hole: [Vertex], piece: Piece) -> List<Piece> {
  var slices = List<Piece>(), inside = piece
  for i, from in hole {
    to = hole[(i + 1) % hole.size]
    slices.push(right_of(to, from, inside))
    inside = right_of(from, to, inside)
  }

  if signed_area(inside) < sliver { return [piece] }
  slices.filter(slice => signed_area(slice) >= sliver)
}

// Sutherland and Hodgman's clip against one line. If that cuts a concave piece in two, the halves
// stay joined by a bridge with no width, which leaves the area right.
fn right_of(from: Vertex, to: Vertex, piece: [Vertex]) -> Piece {
  var kept: Piece = []
  for i, here in piece {
    next = piece[(i + 1) % piece.size]
    (side, next_side) = (cross(to - from, here - from), cross(to - from, next - from))
    if side >= 0.0 { kept.push(here) }
    if side * next_side < 0.0 {
      kept.push(here + (next - here) * (side / (side - next_side)))
    }
  }

  kept
}

fn clockwise(outline: [Point]) -> Piece {
  piece = outline.map(point => Vertex { x: F64(point.x), y: F64(point.y) })
  if signed_area(piece) < 0.0 { piece.reversed() } else { piece }
}

// It's positive for a piece that goes clockwise on the map.
fn signed_area(piece: [Vertex]) -> F64 {
  var twice = 0.0
  for i in 2..piece.size { twice += cross(piece[i - 1] - piece[0], piece[i] - piece[0]) }
  twice / 2.0
}

fn cross(a: Vertex, b: Vertex) -> F64 { a.x * b.y - a.y * b.x }
