import ../land/geometry { Point, Segment, sides }
import ../land/shapes { encloses }
import ../rules/groups { Needs }
import ../rules/owner_names
import ../rules/search
import ../rules/slow_search

test "no two parcels have the same address" {
  expect Set.of(parcels.map(parcel => parcel.deed.address)).size == parcels.size
}

test "each owner on the roll can be typed as a buyer, and no two are the same owner" {
  names = Set.of(parcels.map(parcel => parcel.deed.owner)).keys()
  for owner in names { expect owner_names.name_from(owner) == owner }
  expect Set.of(names.map(owner => owner_names.key_of(owner))).size == names.size
}

test "every building stands inside its own parcel" {
  for plot in plat.plots {
    for building in plot.buildings {
      expect building.all(corner => encloses(plot.outline, F64(corner.x), F64(corner.y)))
    }
  }
}

test "nothing has been built in a protected strip" {
  corners = plat.plots.flat_map(plot => plot.buildings).flat_map(building => building)
  for strip in plat.strips.map(ribbon => ribbon.outline()) {
    inside = corners.filter(corner => encloses(strip, F64(corner.x), F64(corner.y)))
    expect inside.all(corner => sides(strip).any(edge => edge.has(corner)))
  }
}

// Every outline here has a point at each cell, so a shared edge means at least two shared points.
test "parcels are neighbors just when they have more than a corner in common" {
  var owners_of = Map<Point, List<Int>>(), corner_touches = 0
  for id, plot in plat.plots {
    for point in plot.outline { owners_of.get_or_insert(point, []).push(id) }
  }

  for id, plot in plat.plots {
    touching =
      plot.outline.flat_map(point => owners_of.get(point) else []).filter(other => other != id)
    others = Set.of(touching).keys().sorted()
    along_edge = others.filter(other => touching.count(it => it == other) > 1)
    expect parcels[id].neighbors.map(other => Int(other)) == along_edge
    corner_touches += others.size - along_edge.size
  }

  expect corner_touches > 0
}

test "frontage is the length of the sides that are also a street's" {
  curbs = Set.of(plat.streets.flat_map(street => sides(street)).map(side => (side.from, side.to)))
  for id, plot in plat.plots {
    fronts = sides(plot.outline)
      .filter(side => curbs.has((side.from, side.to)) or curbs.has((side.to, side.from)))
    expect F64(parcels[id].frontage) == fronts.sum(side => side.length()).floor()
  }
}

// Otherwise a site could count the same land twice.
test "no parcel overlaps another, or a street" {
  set_time_limit(120s)
  var taken = Set<(Int, Int)>()
  for outline in plat.plots.map(plot => plot.outline) {
    for point in points_in(outline) {
      expect not taken.has(point)
      taken.add(point)
    }
  }

  expect taken.size > 10_000
  for street in plat.streets { expect not points_in(street).any(point => taken.has(point)) }
}

// An overlap that's too thin for those points to find would have one boundary cross another.
test "no boundary of a parcel or a street crosses another, or itself" {
  set_time_limit(120s)
  outlines = plat.plots.map(plot => plot.outline) + plat.streets
  edges = outlines.flat_map(outline => sides(outline)).sorted_by(edge => edge.bounds().left)
  for i, a in edges {
    right = a.bounds().right
    for b in edges[i + 1..] {
      if b.bounds().left > right { break }
      expect not (divides(a, b) and divides(b, a))
    }
  }
}

// The ends of `other` are on opposite sides of the line.
fn divides(line: Segment, other: Segment) -> Bool {
  turns = [other.from, other.to].map(end => {
    (line.to.x - line.from.x) * (end.y - line.from.y)
      - (line.to.y - line.from.y) * (end.x - line.from.x)
  })

  turns[0] * turns[1] < 0
}

// Those of one grid, `step` feet apart, that's a little off the whole feet so as to miss the edges.
fn points_in(outline: [Point], step: Int = 20) -> List<(Int, Int)> {
  bounds = Bounds.around(outline)
  var inside = List<(Int, Int)>()
  for x in bounds.left.floor_div(step) * step..bounds.right by step {
    for y in bounds.top.floor_div(step) * step..bounds.bottom by step {
      if encloses(outline, F64(x) + 0.3183, F64(y) + 0.5772) { inside.push((x, y)) }
    }
  }

  inside
}

test "each parcel's three kinds of land add up to its area by the shoelace formula" {
  for id, plot in plat.plots {
    twice = sides(plot.outline).sum(side => side.from.x * side.to.y - side.to.x * side.from.y).abs()
    land = parcels[id].land
    expect land.total().units == twice.ceil_div(2) * 100 / 43_560
    expect land.usable >= 0 and land.flood >= 0 and land.protected >= 0
  }
}

test "usable land agrees with a count of points ten feet apart" {
  set_time_limit(120s)
  barred = (plat.floods + plat.strips).map(ribbon => ribbon.outline())
  for id in 0..parcels.size by 3 {
    outline = plat.plots[id].outline
    bounds = Bounds.around(outline)
    var points = 0
    for left in bounds.left..bounds.right by 10 {
      for top in bounds.top..bounds.bottom by 10 {
        (x, y) = (F64(left) + 4.5, F64(top) + 4.5)
        if encloses(outline, x, y) and not barred.any(area => encloses(area, x, y)) { points += 1 }
      }
    }

    expect (F64(points) / 435.6 - F64(parcels[id].land.usable.units) / 100.0).abs() < 0.06
  }
}

test "a search of the town agrees with trying every subset of each block" {
  set_time_limit(120s)
  needs = each(
    Needs { area: 5, frontage: 400, zones: [:residential, :civic], max_owners: 3 },
    Needs { area: 3, frontage: 1100, zones: Zone.all, max_owners: 2 },
    Needs { area: 4, frontage: 700, zones: Zone.all, max_owners: 4, in_one_piece: true },
  )
  blocks = Set.of(ids.map(id => slow_search.reachable(parcels, id, ids))).keys()
  expected = blocks.flat_map(block => slow_search.sites_among(parcels, needs, block))
  expect expected.size > 20
  expect search.find_sites(parcels, needs).map(site => site.sorted()).sorted() == expected.sorted()
}

test "a parcel that nothing cuts is one patch, with its own figures and neighbors" {
  barred = (plat.floods + plat.strips).flat_map(ribbon => ribbon.triangles())
  clear = ids.filter(id => is_clear(plat.plots[id].outline, barred))
  expect clear.size > 300
  for id in clear {
    [patch] = parcels[id].patches else panic("it should be one patch")
    expect (patch.acres, patch.frontage) == (parcels[id].land.usable, parcels[id].frontage)
    expect patch.touches.filter(it => clear.has(it.0)).map(it => it.0)
      == parcels[id].neighbors.filter(other => clear.has(other))
  }
}

test "of the 100 sites for the three schools, 23 have no one piece that's enough" {
  schools = [
    Needs { area: 5, frontage: 400, zones: [:residential, :civic], max_owners: 2 },
    Needs { area: 8, frontage: 700, zones: [:residential, :civic, :farm], max_owners: 3 },
    Needs { area: 14, frontage: 1200, zones: Zone.all, max_owners: 4 },
  ]
  kept = schools.flat_map(needs => {
    stricter = Needs { ..needs, in_one_piece: true }
    search.find_sites(parcels, needs).map(site => stricter.are_met_by(parcels, site))
  })

  expect kept.size == 100 and kept.count(is_kept => not is_kept) == 23
}

// A patch is drawn as its outlines, or else as its lot, and floods and strips are drawn over that.
test "each patch of a parcel that's cut is drawn with its acres, by a count of points" {
  set_time_limit(120s)
  barred = (plat.floods + plat.strips).map(ribbon => ribbon.outline())
  cut = ids.filter(id => parcels[id].land.usable < parcels[id].land.total())
  expect cut.count(id => parcels[id].patches.size == 2) == 36
  for patch in cut.flat_map(id => parcels[id].patches) {
    drawn = patch_outlines.get(patch.id) else [plat.plots[patch.id.0].outline]
    points = Set.of(drawn.flat_map(outline => points_in(outline, step: 5)))
      .keys()
      .count(((x, y)) => {
        not barred.any(area => encloses(area, F64(x) + 0.3183, F64(y) + 0.5772))
      })

    expect (F64(points) / 1742.4 - F64(patch.acres.units) / 100.0).abs() < 0.025
  }
}
