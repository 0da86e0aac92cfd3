// Points, segments and outlines on the map. Coordinates are whole feet, so whether two parcels
// share an edge is decided exactly, with no tolerance that a corner could slip through.

// y grows toward the south, as it does on a screen.
pub data Point { x: Int, y: Int }
pub data Segment { from: Point, to: Point }
pub data Bounds { left: Int, top: Int, right: Int, bottom: Int }

// The corners of a polygon in order. The last one joins the first.
pub type Outline = List<Point>

pub fn Point.new(x: Int, y: Int) -> Point { Point { x, y } }

pub fn Point.distance_to(self, other: Point) -> F64 { F64(other.x - @x).hypot(F64(other.y - @y)) }

pub fn Segment.length(self) -> F64 { @from.distance_to(@to) }

pub fn Segment.has(self, point: Point) -> Bool {
  min(@from.x, @to.x) <= point.x <= max(@from.x, @to.x)
    and min(@from.y, @to.y) <= point.y <= max(@from.y, @to.y)
    and (@to.x - @from.x) * (point.y - @from.y) == (@to.y - @from.y) * (point.x - @from.x)
}

// Whether `stretch` is more than a single point, and lies wholly on this segment.
pub spec fn Segment.covers(self, stretch: Segment) -> Bool {
  stretch.from != stretch.to and @has(stretch.from) and @has(stretch.to)
}

// The stretch along which two segments run together. Crossing or meeting at a point gives none.
pub fn overlap(a: Segment, b: Segment) -> Segment? {
  claim if result is some(stretch) { a.covers(stretch) and b.covers(stretch) }

  ends = [a.from, a.to, b.from, b.to]
  from = try ends.first_where(end => a.has(end) and b.has(end))
  to = try ends.first_where(end => end != from and a.has(end) and b.has(end))
  Segment { from, to }
}

pub fn sides(outline: [Point]) -> List<Segment> {
  List.filled_by(outline.size, i => Segment {
    from: outline[i],
    to: outline[(i + 1) % outline.size],
  })
}

pub spec fn runs_along(stretch: Segment, boundary: [Segment]) -> Bool {
  any side in boundary { side.covers(stretch) }
}

// The stretches that two boundaries have in common.
pub fn shared_edges(ours: [Segment], theirs: [Segment]) -> List<Segment> {
  claim every edge in result { runs_along(edge, ours) and runs_along(edge, theirs) }

  var edges = List<Segment>()
  for our_side in ours {
    for their_side in theirs {
      if overlap(our_side, their_side) is some(edge) { edges.push(edge) }
    }
  }

  edges
}

pub fn Bounds.new(left: Int, top: Int, right: Int, bottom: Int) -> Bounds {
  Bounds { left, top, right, bottom }
}

pub fn Bounds.width(self) -> Int { @right - @left }
pub fn Bounds.height(self) -> Int { @bottom - @top }
pub fn Bounds.area(self) -> Int { @width() * @height() }
pub fn Bounds.middle(self) -> Point { Point((@left + @right) / 2, (@top + @bottom) / 2) }

pub fn Bounds.grown_by(self, margin: Int) -> Bounds {
  Bounds(@left - margin, @top - margin, @right + margin, @bottom + margin)
}

pub fn Bounds.corners(self) -> Outline {
  [Point(@left, @top), Point(@right, @top), Point(@right, @bottom), Point(@left, @bottom)]
}

pub fn Bounds.around(points: [Point]) -> Bounds {
  require not points.is_empty()

  var left = points[0].x, top = points[0].y, right = points[0].x, bottom = points[0].y
  for point in points {
    (left, right) = (min(left, point.x), max(right, point.x))
    (top, bottom) = (min(top, point.y), max(bottom, point.y))
  }

  Bounds { left, top, right, bottom }
}

pub fn Bounds.meets(self, other: Bounds) -> Bool {
  @left <= other.right and other.left <= @right and @top <= other.bottom and other.top <= @bottom
}

pub fn Segment.bounds(self) -> Bounds {
  Bounds {
    left: min(@from.x, @to.x),
    top: min(@from.y, @to.y),
    right: max(@from.x, @to.x),
    bottom: max(@from.y, @to.y),
  }
}
