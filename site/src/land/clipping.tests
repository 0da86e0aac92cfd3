import ./shapes { rectangle }

// Each tip reaches a foot into the strip, and takes a quarter of a square foot.
test "many small cuts add up, and none is taken for rounding error" {
  var rest = Remainder(rectangle(0, 0, 10, 100))
  for y in 0..100 {
    rest.cut_out([[Point(-1, y), Point(-1, y + 1), Point(1, y)]])
  }

  expect (rest.square_feet() - 975.0).abs() < 1e-6
}

type Foot = Int where 0 <= it <= 6

// On so small a grid, corners often fall on edges, and edges on one another.
test "a rectangle takes the same land, whichever diagonal divides it" (
  a: (Foot, Foot),
  b: (Foot, Foot),
  turns: Foot,
) {
  // This is a U of 22.5 square feet, with a straight corner on its base.
  corners = [(0, 0), (2, 0), (2, 3), (4, 3), (5, 0), (6, 0), (6, 5), (3, 5), (0, 5)]
  outline = (corners[turns..] + corners[..turns]).map(((x, y)) => Point(x, y))
  [p, q, r, s] = rectangle(a.0, a.1, b.0, b.1) else panic("a rectangle has four corners")
  var one_way = Remainder(outline), other_way = Remainder(outline.reversed())
  expect one_way.square_feet() == 22.5 and other_way.square_feet() == 22.5
  one_way.cut_out([[p, q, r], [p, r, s]])
  other_way.cut_out([[q, s, r], [q, s, p]])
  expect (one_way.square_feet() - other_way.square_feet()).abs() < 1e-9

  // Nothing is left for a second cut to take, not even a sliver.
  before = copy one_way
  one_way.cut_out([[q, s, r], [q, s, p]])
  expect one_way == before
}
