import ./shapes { rectangle }

type Small = Int where 0 <= it <= 5

fn shared_feet(a: [Point], b: [Point]) -> F64 {
  shared_edges(sides(a), sides(b)).sum(edge => edge.length())
}

test "squares side by side share the part of a side that they both have" {
  square = rectangle(0, 0, 10, 10)
  expect shared_feet(square, rectangle(10, 0, 20, 10)) == 10.0
  expect shared_feet(square, rectangle(10, 9, 20, 30)) == 1.0
  expect shared_feet(square, rectangle(2, 10, 5, 20)) == 3.0
}

test "a corner isn't an edge, and nor is a near miss" {
  square = sides(rectangle(0, 0, 10, 10))
  expect shared_edges(square, sides(rectangle(10, 10, 20, 20))).is_empty()
  expect shared_edges(square, sides([Point(10, 5), Point(20, 0), Point(20, 10)])).is_empty()
  expect shared_edges(square, sides(rectangle(11, 0, 20, 10))).is_empty()
}

test "a slanted edge can be shared" {
  below = [Point(0, 0), Point(8, 6), Point(0, 6)]
  above = [Point(4, 3), Point(12, 3), Point(12, 9)]
  expect shared_feet(below, above) == 5.0
}

test "every two segments on a small grid overlap on just the points that both have" {
  grid = List.filled_by(16, i => Point(i % 4, i / 4))
  segments = grid.flat_map(from => grid.map(to => Segment { from, to }))
  for a in segments {
    for b in segments {
      common = grid.filter(point => a.has(point) and b.has(point))
      match overlap(a, b) {
        some(edge) => expect common.size >= 2 and grid.filter(point => edge.has(point)) == common
        none => expect common.size < 2
      }
    }
  }
}

test "bounds meet unless there is a gap between them" (x: Small, y: Small) {
  (a, b) = (rectangle(2, 2, 4, 4), rectangle(x, y, x + 2, y + 2))
  expect Bounds.around(a).meets(Bounds.around(b)) == (x <= 4 and y <= 4)
}
