// Why `overlap` can find a shared stretch by trying just the four ends of its two segments.
part of geometry

// Two directions that are parallel to u are parallel to each other.
proof fn parallels_agree(ux: Int, uy: Int, vx: Int, vy: Int, wx: Int, wy: Int) {
  require (ux != 0 or uy != 0) and ux * vy == uy * vx and ux * wy == uy * wx
  claim vx * wy == vy * wx

  prove ux * (vx * wy - vy * wx) == 0
  prove uy * (vx * wy - vy * wx) == 0
}

proof fn is_the_same_line(side: Segment, stretch: Segment, point: Point) {
  require side.covers(stretch)
  claim side.lines_up_with(point) == stretch.lines_up_with(point)

  (sx, sy) = (side.to.x - side.from.x, side.to.y - side.from.y)
  (dx, dy) = (stretch.to.x - stretch.from.x, stretch.to.y - stretch.from.y)
  (px, py) = (point.x - stretch.from.x, point.y - stretch.from.y)
  prove sx * dy == sy * dx
  prove side.lines_up_with(point) == (sx * py == sy * px)
  if side.lines_up_with(point) { parallels_agree(sx, sy, dx, dy, px, py) }
  if stretch.lines_up_with(point) { parallels_agree(dx, dy, sx, sy, px, py) }
}

// Along a line, x and y each only rise, only fall, or stay the same.
spec fn are_in_step(line: Segment, p: Point, q: Point) -> Bool {
  (dx, dy) = (line.to.x - line.from.x, line.to.y - line.from.y)
  if dx == 0 {
    p.x == q.x
  } else if dy == 0 {
    p.y == q.y
  } else if (dx > 0) == (dy > 0) {
    (p.x < q.x) == (p.y < q.y) and (p.x > q.x) == (p.y > q.y)
  } else {
    (p.x < q.x) == (p.y > q.y) and (p.x > q.x) == (p.y < q.y)
  }
}

proof fn a_line_never_turns(line: Segment, p: Point, q: Point) {
  require line.from != line.to and line.lines_up_with(p) and line.lines_up_with(q)
  claim are_in_step(line, p, q)

  prove (line.to.x - line.from.x) * (q.y - p.y) == (line.to.y - line.from.y) * (q.x - p.x)
}

spec fn have_two_ends_in_common(a: Segment, b: Segment) -> Bool {
  ends = [a.from, a.to, b.from, b.to]
  any p in ends {
    any q in ends {
      p != q
        and a.passes_through(p)
        and b.passes_through(p)
        and a.passes_through(q)
        and b.passes_through(q)
    }
  }
}

// All four ends are on the stretch's line, where it's only a matter of their order.
proof fn overlap_has_two_ends(a: Segment, b: Segment, common: Segment) {
  require a.covers(common) and b.covers(common)
  claim have_two_ends_in_common(a, b)

  prove every point: Point {
    a.lines_up_with(point) == common.lines_up_with(point)
      and b.lines_up_with(point) == common.lines_up_with(point)
  } by {
    is_the_same_line(a, common, point)
    is_the_same_line(b, common, point)
  }

  prove a.lines_up_with(a.from)
    and a.lines_up_with(a.to)
    and b.lines_up_with(b.from)
    and b.lines_up_with(b.to)
  prove every p: Point {
    every q: Point {
      if common.lines_up_with(p) and common.lines_up_with(q) { are_in_step(common, p, q) }
    }
  } by {
    a_line_never_turns(common, p, q)
  }
}
