// Measures parcels from a drawing: their usable land and its patches, their frontage and their
// neighbors.
import ./clipping { Remainder, Triangle }
import ./geometry { Bounds, Outline, Point, Segment, is_on_outline, shared_edges, sides }
import ./parcel { Acres, Deed, Land, Parcel, ParcelId, Patch, PatchId }
import ./ribbon { Ribbon }

const square_feet_per_acre = 43_560

// A parcel as it's drawn.
pub data Plot { deed: Deed, outline: Outline, buildings: List<Outline>, label_at: Point }

// A drawing of a town. Plots and streets don't overlap, but floods and strips may lie anywhere.
pub data Plat {
  plots: List<Plot>,
  streets: List<Outline> = [],
  floods: List<Ribbon> = [],
  strips: List<Ribbon> = [],
}

// A plot's land, and the shape of each of its patches. `is_split` counts the parts that are too
// small to be patches too.
data Ground { land: Land, patches: List<Remainder>, is_split: Bool }

pub fn measure(plat: Plat) -> List<Parcel> {
  claim result.size == plat.plots.size

  claim every id, plot in plat.plots {
    result[id].deed == plot.deed and result[id].buildings == plot.buildings.size
  }

  // Every shared edge makes two parcels neighbors, and touching at a corner never does.
  claim every id in 0..result.size {
    every other: ParcelId {
      result[id].neighbors.has(other) == share_an_edge(plat.plots, id, other)
    }
  }

  claim parcel.are_mutual(result)

  bounds = plat.plots.map(plot => Bounds.around(plot.outline))
  curbs = plat.streets.flat_map(street => sides(street))
  grounds = grounds_of(plat)
  List.filled_by(plat.plots.size, id => {
    plot = plat.plots[id]
    fronts = edges_on_streets(plot.outline, curbs)
    adjoining = neighbors(plat.plots, bounds, id)
    Parcel {
      deed: plot.deed,
      land: grounds[id].land,
      frontage: feet(fronts.sum(edge => edge.length())),
      buildings: plot.buildings.size,
      neighbors: adjoining,
      patches: patches(grounds, id, adjoining, fronts),
    }
  })
}

pub spec fn share_an_edge(plots: [Plot], a: ParcelId, b: ParcelId) -> Bool {
  opaque

  a != b and a < plots.size and b < plots.size and any edge: Segment {
    is_on_outline(edge, plots[a].outline) and is_on_outline(edge, plots[b].outline)
  }
}

fn neighbors(plots: [Plot], bounds: [Bounds], id: ParcelId) -> List<ParcelId> {
  proved require id < plots.size and bounds.size == plots.size
  proved require every at, plot in plots {
    every corner in plot.outline { bounds[at].holds(corner) }
  }

  claim every other: ParcelId { result.has(other) == share_an_edge(plots, id, other) }

  boundary = sides(plots[id].outline)
  var found = List<ParcelId>()
  for other, plot in plots {
    invariant every done: ParcelId {
      found.has(done) == (done < other and share_an_edge(plots, id, done))
    }

    if other == id or not bounds[other].meets(bounds[id]) { continue }
    if not shared_edges(boundary, sides(plot.outline)).is_empty() { found.push(other) }
  }

  found
}

// A corner lot gets both of its streets.
fn edges_on_streets(outline: [Point], curbs: [Segment]) -> List<Segment> {
  bounds = Bounds.around(outline)
  nearby = curbs.filter(curb => bounds.meets(curb.bounds()))
  shared_edges(sides(outline), nearby)
}

fn patches(
  grounds: [Ground],
  id: ParcelId,
  adjoining: [ParcelId],
  fronts: [Segment],
) -> List<Patch> {
  List.filled_by(grounds[id].patches.size, index => {
    shape = grounds[id].patches[index]
    var touches = List<PatchId>()
    for neighbor in adjoining {
      for other, theirs in grounds[neighbor].patches {
        if shape.adjoins(theirs) { touches.push((neighbor, other)) }
      }
    }

    Patch {
      id: (id, index),
      acres: acres(shape),
      frontage: feet(shape.feet_along(fronts)),
      touches,
    }
  })
}

// The shape of each patch that isn't all of its parcel's usable land.
pub fn patch_outlines(plat: Plat) -> Map<PatchId, List<Outline>> {
  var found = Map<PatchId, List<Outline>>()
  for id, ground in grounds_of(plat) {
    if not ground.is_split { continue }
    for index, shape in ground.patches { found[(id, index)] = shape.outlines() }
  }

  found
}

fn grounds_of(plat: Plat) -> List<Ground> {
  floods = plat.floods.flat_map(flood => flood.triangles())
  strips = plat.strips.flat_map(strip => strip.triangles())
  plat.plots.map(plot => divide_land(plot.outline, floods, strips))
}

fn divide_land(outline: [Point], floods: [Triangle], strips: [Triangle]) -> Ground {
  var rest = Remainder(outline)
  total = acres(rest)
  rest.cut_out(floods)
  dry = acres(rest)
  rest.cut_out(strips)
  usable = acres(rest)
  parts = rest.parts()
  Ground {
    land: Land { usable, flood: total - dry, protected: dry - usable },
    patches: parts.filter(part => acres(part) >= 0.01),
    is_split: parts.size > 1,
  }
}

// To the nearest square foot, and then rounded down, so that rounding doesn't make a site qualify.
fn acres(land: Remainder) -> Acres {
  Acres.units(whole(land.square_feet().round()) * 100 / square_feet_per_acre)
}

// Rounded down. The margin keeps a whole number of feet whole when it's summed from fractions.
fn feet(length: F64) -> Int { whole((length + 1e-9).floor()) }

fn whole(number: F64) -> Int { number.to_int() else panic("a measurement is finite") }
