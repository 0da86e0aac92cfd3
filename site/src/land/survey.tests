import graph
import random { Rng }
import ./shapes { encloses, rectangle }

fn plot(outline: Outline) -> Plot {
  Plot {
    deed: Deed { address: "", owner: "", zone: :farm, value: 0 },
    outline,
    buildings: [],
    label_at: outline[0],
  }
}

// A furlong square, which is ten acres. A band 66 feet wide across it is one acre.
fn field() -> Plot { plot(rectangle(0, 0, 660, 660)) }

fn band(left: Int, top: Int, right: Int, bottom: Int) -> Ribbon {
  Ribbon { rungs: [left, right].map(x => Segment { from: Point(x, top), to: Point(x, bottom) }) }
}

test "land that's both flooded and protected is subtracted once" {
  plat = Plat {
    plots: [field()],
    floods: [band(-50, -50, 700, 132)],
    strips: [band(66, -50, 132, 700)],
  }

  expect measure(plat)[0].land == Land { usable: 7.2, flood: 2, protected: 0.8 }
}

test "where two strips cross, that land is subtracted once" {
  plat = Plat { plots: [field()], strips: [band(66, 0, 132, 660), band(0, 66, 660, 132)] }
  expect measure(plat)[0].land == Land { usable: 8.1, protected: 1.9 }
}

test "a flood can take all of a parcel, its middle, or none of it" {
  expect measure(Plat { plots: [field()], floods: [band(0, 0, 660, 660)] })[0].land
    == Land { flood: 10 }
  expect measure(Plat { plots: [field()], floods: [band(66, 66, 396, 396)] })[0].land.usable == 7.5
  expect measure(Plat { plots: [field()], floods: [band(660, 0, 900, 660)] })[0].land.usable == 10
}

test "a strip across both arms of a U takes nothing from the gap" {
  corners = [(0, 0), (0, 660), (660, 660), (660, 0), (528, 0), (528, 330), (132, 330), (132, 0)]
  plat = Plat {
    plots: [plot(corners.map(((x, y)) => Point(x, y)))],
    strips: [band(-9, 66, 700, 132)],
  }

  expect measure(plat)[0].land == Land { usable: 6.6, protected: 0.4 }
}

test "an area is rounded down" {
  expect measure(Plat { plots: [plot(rectangle(0, 0, 43_559, 1))] })[0].land.usable == 0.99
}

test "frontage is the boundary along any street" {
  plots = [rectangle(0, 0, 100, 200), rectangle(100, 0, 250, 200), rectangle(100, 200, 250, 300)]
  streets = [rectangle(-50, -50, 900, 0), rectangle(-50, 0, 0, 900), rectangle(250, 300, 300, 900)]
  parcels = measure(Plat { plots: plots.map(plot), streets })
  expect parcels.map(parcel => parcel.frontage) == [300, 150, 0]
}

test "of four parcels that meet at a point, the diagonal ones aren't neighbors" {
  plots = [(0, 0), (9, 0), (0, 9), (9, 9)].map(((x, y)) => plot(rectangle(x, y, x + 9, y + 9)))
  expect measure(Plat { plots }).map(parcel => parcel.neighbors) == [[1, 2], [0, 3], [0, 3], [1, 2]]
}

test "parcels that face each other across a street aren't neighbors" {
  plots = [plot(rectangle(0, 0, 100, 100)), plot(rectangle(150, 0, 250, 100))]
  parcels = measure(Plat { plots, streets: [rectangle(100, 0, 150, 100)] })
  expect parcels.all(parcel => parcel.neighbors.is_empty() and parcel.frontage == 100)
}

test "a foot of shared edge makes neighbors, though they have no corner in common" {
  plots = [rectangle(0, 0, 10, 10), rectangle(10, 9, 20, 30), rectangle(2, 10, 5, 20)].map(plot)
  expect measure(Plat { plots }).map(parcel => parcel.neighbors) == [[1, 2], [0], [0]]
}

// The flood is a wedge whose tip reaches into an acre, and takes 1/4 or 3/4 of a square foot.
test "an area is taken to the nearest square foot before it's rounded down" {
  (width, hundredths) = each((1, 100), (3, 99))
  wedge = Ribbon {
    rungs: [
      Segment { from: Point(-1, 0), to: Point(-1, width) },
      Segment { from: Point(1, 0), to: Point(1, 0) },
    ],
  }

  plat = Plat { plots: [plot(rectangle(0, 0, 660, 66))], floods: [wedge] }
  expect measure(plat)[0].land.usable.units == hundredths
}

test "a flood with no width takes nothing" {
  for flood in [band(0, 66, 660, 66), band(66, 66, 66, 66)] {
    expect measure(Plat { plots: [field()], floods: [flood] })[0].land == Land { usable: 10 }
  }
}

// Its corners are on a grid of squares that are each a tenth of an acre. It may run either way, or
// have no width.
fn random_band(edit rng: Rng) -> Ribbon {
  feet = List.filled_by(4, _ => 66 * rng.between(-2, 12))
  band(feet[0], feet[1], feet[2], feet[3])
}

fn is_in_band(point: Point, ribbon: Ribbon) -> Bool {
  (a, b) = (ribbon.rungs[0].from, ribbon.rungs[1].to)
  (a.x < point.x) != (b.x < point.x) and (a.y < point.y) != (b.y < point.y)
}

test "an L under any floods and strips agrees with a count of its squares" (seed: u32) {
  var rng = random.new(seed)
  (x, y) = (66 * rng.between(1, 9), 66 * rng.between(1, 9))
  var outline: Outline = [
    Point(0, 0),
    Point(660, 0),
    Point(660, y),
    Point(x, y),
    Point(x, 660),
    Point(0, 660),
  ]
  first = rng.below(6)
  outline = outline[first..] + outline[..first]
  if rng.chance(0.5) { outline.reverse() }
  floods = List.filled_by(rng.below(4), _ => random_band(edit rng))
  strips = List.filled_by(rng.below(4), _ => random_band(edit rng))

  var expected = Land {}
  for square in 0..100 {
    middle = Point(square % 10 * 66 + 33, square / 10 * 66 + 33)
    if middle.x > x and middle.y > y { continue }
    if floods.any(flood => is_in_band(middle, flood)) {
      expected.flood += 0.1
    } else if strips.any(strip => is_in_band(middle, strip)) {
      expected.protected += 0.1
    } else {
      expected.usable += 0.1
    }
  }

  expect measure(Plat { plots: [plot(outline)], floods, strips })[0].land == expected
}

// The acres and feet of each of a parcel's patches.
fn figures(found: Parcel) -> List<(Acres, Int)> {
  found.patches.map(patch => (patch.acres, patch.frontage)).sorted()
}

fn are_joined(plat: Plat) -> Bool {
  measure(plat)[0].patches.any(patch => not patch.touches.is_empty())
}

test "a strip across both arms of a U leaves three patches, each with its own frontage" {
  corners = [(0, 0), (0, 660), (660, 660), (660, 0), (528, 0), (528, 330), (132, 330), (132, 0)]
  plat = Plat {
    plots: [plot(corners.map(((x, y)) => Point(x, y)))],
    streets: [rectangle(-50, 0, 0, 900)],
    strips: [band(-9, 66, 700, 132)],
  }

  expect figures(measure(plat)[0]) == [(0.2, 0), (0.2, 66), (6.2, 528)]
}

// A hundredth of an acre is 435.6 square feet.
test "a patch under a hundredth of an acre is ignored, and so is its frontage" {
  (length, expected): (Int, List<(Acres, Int)>) = each((435, []), (436, [(0.01, 436)]))
  plat = Plat {
    plots: [plot(rectangle(0, 0, length, 100))],
    streets: [rectangle(0, -50, 900, 0)],
    floods: [band(0, 1, 900, 100)],
  }

  expect figures(measure(plat)[0]) == expected
}

test "a patch that's ignored doesn't touch its neighbor's" {
  (depth, expected) = each((4, false), (5, true))
  plots = [field(), plot(rectangle(660, 0, 760, 100))]
  expect are_joined(Plat { plots, floods: [band(660, depth, 900, 100)] }) == expected
}

// The flood's edge is so flat that it leaves a hundredth of a foot of the boundary dry, or none.
test "patches join along the shortest of edges, but not at a point" {
  (pivot, expected) = each((661, true), (660, false))
  flood = Ribbon {
    rungs: [
      Segment { from: Point(pivot - 1000, 10), to: Point(pivot - 1000, 700) },
      Segment { from: Point(pivot, 0), to: Point(pivot, 700) },
    ],
  }

  plots = [field(), plot(rectangle(660, -660, 1320, 660))]
  expect are_joined(Plat { plots, floods: [flood] }) == expected
}

// Turns a point about the origin, and takes it five times as far out.
fn slanted(x: Int, y: Int) -> Point { Point(4 * x - 3 * y, 3 * x + 4 * y) }

// The strip takes 50 of 500 feet, and meets the street at thirds, sevenths or elevenths of a foot.
test "a frontage that's whole isn't rounded down for having been cut at fractions" {
  (x, depth) = (each(1..30), each(2, 6, 10))
  strip = Ribbon {
    rungs: [
      Segment { from: slanted(x, -1), to: slanted(x + 10, -1) },
      Segment { from: slanted(x + 1, depth), to: slanted(x + 11, depth) },
    ],
  }

  [lot, street] = [100, -10].map(y => rectangle(0, 0, 100, y).map(it => slanted(it.x, it.y)))
    else panic("there are two")
  plat = Plat { plots: [plot(lot)], streets: [street], strips: [strip] }
  expect measure(plat)[0].patches.map(patch => patch.frontage) == [450]
}

type Square = (Int, Int)

fn beside(square: Square) -> List<Square> {
  (x, y) = square
  [(x - 1, y), (x + 1, y), (x, y - 1), (x, y + 1)]
}

// Each run of squares that can be walked to from one another, by their sides.
fn runs_of(squares: [Square]) -> List<List<Square>> {
  runs = squares.map(start => {
    graph.reachable([start], from => beside(from).filter(it => squares.has(it))).keys().sorted()
  })

  Set.of(runs).keys()
}

// The street is along the north.
fn figures_of(run: [Square]) -> (Acres, Int) {
  (Acres.units(run.size * 10), 66 * run.count(square => square.1 == 0))
}

test "an L and the lot in its corner have the patches that a walk over their squares finds" (
  seed: u32,
) {
  var rng = random.new(seed)
  (x, y) = (66 * rng.between(1, 9), 66 * rng.between(1, 9))
  corners = [(0, 0), (x, 0), (x, y), (660, y), (660, 660), (0, 660)]
  outlines = [corners.map(((east, south)) => Point(east, south)), rectangle(x, 0, 660, y)]
  floods = List.filled_by(rng.below(4), _ => random_band(edit rng))
  strips = List.filled_by(rng.below(5), _ => random_band(edit rng))
  runs = outlines.map(outline => {
    squares = List.filled_by(100, i => (i % 10, i / 10)).filter(square => {
      middle = Point(square.0 * 66 + 33, square.1 * 66 + 33)
      encloses(outline, F64(middle.x), F64(middle.y))
        and not (floods + strips).any(ribbon => is_in_band(middle, ribbon))
    })

    runs_of(squares)
  })

  found = measure(Plat {
    plots: outlines.map(plot),
    streets: [rectangle(0, -50, 660, 0)],
    floods,
    strips,
  })

  for id in 0..2 {
    expected = runs[id].map(run => {
      touched = runs[1 - id].filter(other => run.flat_map(beside).any(it => other.has(it)))
      (figures_of(run), touched.map(other => figures_of(other)).sorted())
    })

    measured = found[id].patches.map(patch => {
      touched = patch.touches.map(((neighbor, index)) => found[neighbor].patches[index])
      ((patch.acres, patch.frontage), touched.map(other => (other.acres, other.frontage)).sorted())
    })

    expect measured.sorted() == expected.sorted()
  }
}
