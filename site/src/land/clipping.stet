// Cuts triangles out of a polygon, and measures what's left. The cuts are exact, so whether two
// bits of land share an edge is decided with no tolerance, as it is for parcels.
import graph { Graph }
import ./geometry { Bounds, Outline, Point, Segment, sides }

// Cuts fall between whole feet, so a corner is at x / scale and y / scale. The scale is positive.
data Vertex { x: i128, y: i128, scale: i128 }

// A side of a shard, which ends where the next begins. It keeps the line that it's on, so that each
// new corner is worked out from whole feet, and its fraction doesn't grow from cut to cut.
data Side { from: Vertex, line: Segment }

// A convex polygon, which goes clockwise on the map.
type Shard = List<Side>

pub type Triangle = [Point; 3]

// What's left of a polygon, as shards that don't overlap.
pub type Remainder { shards: List<Shard>, bounds: Bounds }

pub fn Remainder.new(outline: [Point]) -> Remainder {
  Remainder { shards: triangles_of(outline).map(shard_of), bounds: Bounds.around(outline) }
}

pub fn Remainder.square_feet(self) -> F64 { @shards.sum(shard => area_of(shard)) }

pub fn Remainder.cut_out(edit self, triangles: [Triangle]) {
  for triangle in triangles {
    if not @bounds.meets(Bounds.around(triangle)) or twice_area(triangle) == 0 { continue }
    hole = sides(clockwise(triangle))
    @shards = @shards.flat_map(shard => outside_of(hole, shard))
  }
}

// The parts that can each be walked over without leaving the land, or passing through a point.
pub fn Remainder.parts(self) -> List<Remainder> {
  links = Graph.filled_by(@shards.size, (edit edges, i) => {
    for earlier in 0..i {
      if share_an_edge(@shards[earlier], @shards[i]) { edges.add(earlier) }
    }
  })

  links.connected_components()
    .to_lists()
    .map(members => Remainder { shards: members.map(i => @shards[i]), bounds: @bounds })
}

// Whether the two run together for more than a point.
pub fn Remainder.adjoins(self, other: Remainder) -> Bool {
  @shards.any(ours => other.shards.any(theirs => share_an_edge(ours, theirs)))
}

// How much of its edge is along these segments, none of which crosses its land.
pub fn Remainder.feet_along(self, segments: [Segment]) -> F64 {
  var feet = 0.0
  for shard in @shards {
    for i in 0..shard.size {
      for segment in segments {
        if overlap(shard, i, vertex(segment.from), vertex(segment.to)) is some((from, to)) {
          feet += distance(from, to)
        }
      }
    }
  }

  feet
}

// Its shards, to the nearest foot, for drawing.
pub fn Remainder.outlines(self) -> List<Outline> {
  @shards.map(shard => shard.map(side => side.from.nearest_point()))
}

fn share_an_edge(a: Shard, b: Shard) -> Bool {
  for i in 0..a.size {
    for j, side in b {
      if overlap(a, i, side.from, end_of(b, j)) is not none { return true }
    }
  }

  false
}

// The stretch that one of a shard's sides has in common with the segment between two points.
fn overlap(shard: Shard, i: Int, p: Vertex, q: Vertex) -> (Vertex, Vertex)? {
  if offset(shard[i].line, p) != 0 or offset(shard[i].line, q) != 0 { return none }
  (ours, theirs) = (in_order(shard[i].from, end_of(shard, i)), in_order(p, q))
  (from, to) = (in_order(ours.0, theirs.0).1, in_order(ours.1, theirs.1).0)
  if from.is_before(to) { (from, to) } else { none }
}

fn end_of(shard: Shard, i: Int) -> Vertex { shard[(i + 1) % shard.size].from }

fn in_order(a: Vertex, b: Vertex) -> (Vertex, Vertex) {
  if a.is_before(b) { (a, b) } else { (b, a) }
}

// From west to east, and then from north to south.
fn Vertex.is_before(self, other: Vertex) -> Bool {
  (@x * other.scale, @y * other.scale) < (other.x * @scale, other.y * @scale)
}

// Slices off what's beyond each side of a convex hole in turn. What remains was inside it.
fn outside_of(hole: [Segment], shard: Shard) -> List<Shard> {
  var slices = List<Shard>(), inside = shard
  for line in hole {
    if right_of(Segment { from: line.to, to: line.from }, inside) is some(slice) {
      slices.push(slice)
    }

    inside = right_of(line, inside) else return [shard]
  }

  slices
}

// Sutherland and Hodgman's clip against one line. A mere point or edge is none.
fn right_of(cut: Segment, shard: Shard) -> Shard? {
  var kept: Shard = []
  for i, side in shard {
    (start, end) = (offset(cut, side.from), offset(cut, end_of(shard, i)))
    if start > 0 {
      kept.push(side)
      if end < 0 {
        kept.push(Side { from: crossing(side.line, cut), line: cut })
      }
    } else if start == 0 {
      kept.push(Side { from: side.from, line: if end > 0 { side.line } else { cut } })
    } else if end > 0 {
      kept.push(Side { from: crossing(side.line, cut), line: side.line })
    }
  }

  if kept.size < 3 { none } else { kept }
}

// It's positive to the right of the line, and 0 on it.
fn offset(line: Segment, at: Vertex) -> i128 {
  Segment { from, to } = line
  (at.y - at.scale * from.y) * (to.x - from.x) - (at.x - at.scale * from.x) * (to.y - from.y)
}

// Where two lines meet. They mustn't be parallel.
fn crossing(a: Segment, b: Segment) -> Vertex {
  (start, end) = (offset(b, vertex(a.from)), offset(b, vertex(a.to)))
  sign = (start - end).sign()
  Vertex {
    x: (start * a.to.x - end * a.from.x) * sign,
    y: (start * a.to.y - end * a.from.y) * sign,
    scale: (start - end) * sign,
  }
}

fn vertex(point: Point) -> Vertex { Vertex { x: point.x, y: point.y, scale: 1 } }

fn Vertex.feet(self) -> (F64, F64) { (F64(@x) / F64(@scale), F64(@y) / F64(@scale)) }

fn Vertex.nearest_point(self) -> Point {
  Point(Int((2 * @x + @scale).floor_div(2 * @scale)), Int((2 * @y + @scale).floor_div(2 * @scale)))
}

fn distance(a: Vertex, b: Vertex) -> F64 {
  ((ax, ay), (bx, by)) = (a.feet(), b.feet())
  (bx - ax).hypot(by - ay)
}

fn area_of(shard: Shard) -> F64 {
  (x, y) = shard[0].from.feet()
  var twice = 0.0
  for i in 2..shard.size {
    ((ax, ay), (bx, by)) = (shard[i - 1].from.feet(), shard[i].from.feet())
    twice += (ax - x) * (by - y) - (ay - y) * (bx - x)
  }

  twice / 2.0
}

fn shard_of(triangle: Triangle) -> Shard {
  sides(triangle).map(line => Side { from: vertex(line.from), line })
}

// Takes off one corner after another. If a concave polygon were clipped whole, its parts would stay
// joined by bridges with no width.
fn triangles_of(outline: [Point]) -> List<Triangle> {
  var rest = clockwise(outline), triangles = List<Triangle>()
  while rest.size >= 3 {
    corners = List.filled_by(rest.size, i => corner_at(rest, i))
    at = corners.find_where(corner => is_ear(corner, rest))
      else panic("an outline doesn't cross itself")
    if twice_area(corners[at]) > 0 { triangles.push(corners[at]) }
    rest.remove(at)
  }

  triangles
}

fn corner_at(outline: [Point], i: Int) -> Triangle {
  [outline[(i + outline.size - 1) % outline.size], outline[i], outline[(i + 1) % outline.size]]
}

// Whether the corner is straight, or else sticks out and has no other corner in it.
fn is_ear(corner: Triangle, outline: [Point]) -> Bool {
  [a, b, c] = corner
  turn(a, b, c) == 0
    or (turn(a, b, c) > 0 and outline.all(point => {
      corner.has(point) or turn(a, b, point) < 0 or turn(b, c, point) < 0 or turn(c, a, point) < 0
    }))
}

fn clockwise(outline: [Point]) -> Outline {
  if twice_area(outline) < 0 { outline.reversed() } else { outline }
}

// It's positive for an outline that goes clockwise on the map.
fn twice_area(outline: [Point]) -> Int {
  sides(outline).sum(side => turn(outline[0], side.from, side.to))
}

fn turn(a: Point, b: Point, c: Point) -> Int {
  (b.x - a.x) * (c.y - a.y) - (b.y - a.y) * (c.x - a.x)
}
