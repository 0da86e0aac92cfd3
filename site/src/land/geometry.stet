// Points, segments and outlines on the map. Coordinates are whole feet, so whether two parcels
// share an edge is decided exactly, with no tolerance that a corner could slip through.

part proofs/geometry

// y grows toward the south, as it does on a screen.
pub data Point { x: Int, y: Int }
pub data Segment { from: Point, to: Point }
pub data Bounds { left: Int, top: Int, right: Int, bottom: Int }

// The corners of a polygon in order. The last one joins the first.
pub type Outline = List<Point>

pub fn Point.new(x: Int, y: Int) -> Point { Point { x, y } }

pub fn Point.distance_to(self, other: Point) -> F64 { F64(other.x - @x).hypot(F64(other.y - @y)) }

pub fn Segment.length(self) -> F64 { @from.distance_to(@to) }

spec fn is_between(n: Int, a: Int, b: Int) -> Bool { a <= n <= b or b <= n <= a }

// The point is on the endless line through the segment.
spec fn Segment.lines_up_with(self, point: Point) -> Bool {
  opaque

  (@to.x - @from.x) * (point.y - @from.y) == (@to.y - @from.y) * (point.x - @from.x)
}

pub spec fn Segment.passes_through(self, point: Point) -> Bool {
  is_between(point.x, @from.x, @to.x)
    and is_between(point.y, @from.y, @to.y)
    and @lines_up_with(point)
}

pub fn Segment.has(self, point: Point) -> Bool {
  claim result == @passes_through(point)

  min(@from.x, @to.x) <= point.x <= max(@from.x, @to.x)
    and min(@from.y, @to.y) <= point.y <= max(@from.y, @to.y)
    and (@to.x - @from.x) * (point.y - @from.y) == (@to.y - @from.y) * (point.x - @from.x)
}

// Whether `stretch` is more than a single point, and lies wholly on this segment.
pub spec fn Segment.covers(self, stretch: Segment) -> Bool {
  stretch.from != stretch.to and @passes_through(stretch.from) and @passes_through(stretch.to)
}

// The stretch along which two segments run together. Crossing or meeting at a point gives none.
pub fn overlap(a: Segment, b: Segment) -> Segment? {
  claim if result is some(stretch) { a.covers(stretch) and b.covers(stretch) }
  claim every common: Segment {
    if a.covers(common) and b.covers(common) { result is not none }
  }

  prove every common: Segment {
    if a.covers(common) and b.covers(common) { have_two_ends_in_common(a, b) }
  } by {
    overlap_has_two_ends(a, b, common)
  }

  ends = [a.from, a.to, b.from, b.to]
  from = try ends.first_where(end => a.has(end) and b.has(end))
  to = try ends.first_where(end => end != from and a.has(end) and b.has(end))
  Segment { from, to }
}

// It lies between two corners that follow one another, as the first does the last.
pub spec fn is_on_outline(stretch: Segment, outline: [Point]) -> Bool {
  any i in 0..outline.size {
    Segment { from: outline[i], to: outline[if i + 1 < outline.size { i + 1 } else { 0 }] }.covers(
      stretch
    )
  }
}

pub fn sides(outline: [Point]) -> List<Segment> {
  claim every stretch: Segment {
    runs_along(stretch, result) == is_on_outline(stretch, outline)
  }

  List.filled_by(outline.size, i => Segment {
    from: outline[i],
    to: outline[(i + 1) % outline.size],
  })
}

pub spec fn runs_along(stretch: Segment, boundary: [Segment]) -> Bool {
  any side in boundary { side.covers(stretch) }
}

// The stretches that two boundaries have in common.
pub fn shared_edges(ours: [Segment], theirs: [Segment]) -> List<Segment> {
  claim every edge in result { runs_along(edge, ours) and runs_along(edge, theirs) }
  claim every edge: Segment {
    if runs_along(edge, ours) and runs_along(edge, theirs) { not result.is_empty() }
  }

  var edges = List<Segment>()
  for our_side in ours {
    for their_side in theirs {
      if overlap(our_side, their_side) is some(edge) { edges.push(edge) }
    }
  }

  edges
}

pub fn Bounds.new(left: Int, top: Int, right: Int, bottom: Int) -> Bounds {
  Bounds { left, top, right, bottom }
}

pub fn Bounds.width(self) -> Int { @right - @left }
pub fn Bounds.height(self) -> Int { @bottom - @top }
pub fn Bounds.area(self) -> Int { @width() * @height() }
pub fn Bounds.middle(self) -> Point { Point((@left + @right) / 2, (@top + @bottom) / 2) }

pub fn Bounds.grown_by(self, margin: Int) -> Bounds {
  Bounds(@left - margin, @top - margin, @right + margin, @bottom + margin)
}

pub fn Bounds.corners(self) -> Outline {
  [Point(@left, @top), Point(@right, @top), Point(@right, @bottom), Point(@left, @bottom)]
}

pub spec fn Bounds.holds(self, point: Point) -> Bool {
  @left <= point.x <= @right and @top <= point.y <= @bottom
}

pub fn Bounds.around(points: [Point]) -> Bounds {
  require not points.is_empty()
  claim every point in points { result.holds(point) }

  var left = points[0].x, top = points[0].y, right = points[0].x, bottom = points[0].y
  for point in points {
    (left, right) = (min(left, point.x), max(right, point.x))
    (top, bottom) = (min(top, point.y), max(bottom, point.y))
  }

  Bounds { left, top, right, bottom }
}

pub fn Bounds.meets(self, other: Bounds) -> Bool {
  @left <= other.right and other.left <= @right and @top <= other.bottom and other.top <= @bottom
}

pub fn Segment.bounds(self) -> Bounds {
  Bounds {
    left: min(@from.x, @to.x),
    top: min(@from.y, @to.y),
    right: max(@from.x, @to.x),
    bottom: max(@from.y, @to.y),
  }
}
