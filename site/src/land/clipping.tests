import ./shapes { rectangle }

// Each tip reaches a foot into the strip, and takes a quarter of a square foot.
test "many small cuts add up, and none is taken for rounding error" {
  var rest = Remainder(rectangle(0, 0, 10, 100))
  for y in 0..100 {
    rest.cut_out([[Point(-1, y), Point(-1, y + 1), Point(1, y)]])
  }

  expect (rest.square_feet() - 975.0).abs() < 1e-6
}
