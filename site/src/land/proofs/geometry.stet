// Why `overlap` can find a shared stretch by trying just the four ends of its two segments.
part of geometry

proof fn is_the_same_line(side: Segment, stretch: Segment, point: Point) {
  require side.covers(stretch)
  claim side.lines_up_with(point) == stretch.lines_up_with(point)

  (sx, sy) = (side.to.x - side.from.x, side.to.y - side.from.y)
  (dx, dy) = (stretch.to.x - stretch.from.x, stretch.to.y - stretch.from.y)
  (px, py) = (point.x - stretch.from.x, point.y - stretch.from.y)
  prove sx * dy == sy * dx
  prove side.lines_up_with(point) == (sx * py == sy * px)
}

// Along a line, x and y each only rise, only fall, or stay the same.
spec fn are_in_step(line: Segment, p: Point, q: Point) -> Bool {
  (dx, dy) = (line.to.x - line.from.x, line.to.y - line.from.y)
  if dx == 0 {
    p.x == q.x
  } else if dy == 0 {
    p.y == q.y
  } else if (dx > 0) == (dy > 0) {
    (p.x < q.x) == (p.y < q.y) and (p.x > q.x) == (p.y > q.y)
  } else {
    (p.x < q.x) == (p.y > q.y) and (p.x > q.x) == (p.y < q.y)
  }
}

proof fn a_line_never_turns(line: Segment, p: Point, q: Point) {
  require line.from != line.to and line.lines_up_with(p) and line.lines_up_with(q)
  claim are_in_step(line, p, q)
}

spec fn have_two_ends_in_common(a: Segment, b: Segment) -> Bool {
  ends = [a.from, a.to, b.from, b.to]
  any p in ends {
    any q in ends {
      p != q
        and a.passes_through(p)
        and b.passes_through(p)
        and a.passes_through(q)
        and b.passes_through(q)
    }
  }
}

// All four ends are on the stretch's line, where it's only a matter of their order.
proof fn overlap_has_two_ends(a: Segment, b: Segment, common: Segment) {
  require a.covers(common) and b.covers(common)
  claim have_two_ends_in_common(a, b)

  // Two points fix a line, so all three segments are on the same one.
  prove every point: Point {
    a.lines_up_with(point) == common.lines_up_with(point)
      and b.lines_up_with(point) == common.lines_up_with(point)
  } by {
    is_the_same_line(a, common, point)
  }

  prove a.lines_up_with(a.from)
    and a.lines_up_with(a.to)
    and b.lines_up_with(b.from)
    and b.lines_up_with(b.to)
  prove every p: Point {
    every q: Point {
      if common.lines_up_with(p) and common.lines_up_with(q) { are_in_step(common, p, q) }
    }
  } by {
    a_line_never_turns(common, p, q)
  }
}
