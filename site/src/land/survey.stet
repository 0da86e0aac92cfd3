// Measures parcels from a drawing: their usable land, their frontage and their neighbors.
import ./clipping { Remainder, Triangle }
import ./geometry { Bounds, Outline, Point, Segment, is_on_outline, shared_edges, sides }
import ./parcel { Acres, Deed, Land, Parcel, ParcelId }
import ./ribbon { Ribbon }

const square_feet_per_acre = 43_560

// A parcel as it's drawn.
pub data Plot { deed: Deed, outline: Outline, buildings: List<Outline>, label_at: Point }

// A drawing of a town. Plots and streets don't overlap, but floods and strips may lie anywhere.
pub data Plat {
  plots: List<Plot>,
  streets: List<Outline> = [],
  floods: List<Ribbon> = [],
  strips: List<Ribbon> = [],
}

pub fn measure(plat: Plat) -> List<Parcel> {
  claim result.size == plat.plots.size

  claim every id, plot in plat.plots {
    result[id].deed == plot.deed and result[id].buildings == plot.buildings.size
  }

  // Every shared edge makes two parcels neighbors, and touching at a corner never does.
  claim every id in 0..result.size {
    every other: ParcelId {
      result[id].neighbors.has(other) == share_an_edge(plat.plots, id, other)
    }
  }

  claim parcel.are_mutual(result)

  bounds = plat.plots.map(plot => Bounds.around(plot.outline))
  curbs = plat.streets.flat_map(street => sides(street))
  floods = plat.floods.flat_map(flood => flood.triangles())
  strips = plat.strips.flat_map(strip => strip.triangles())
  List.filled_by(plat.plots.size, id => {
    plot = plat.plots[id]
    Parcel {
      deed: plot.deed,
      land: divide_land(plot.outline, floods, strips),
      frontage: frontage(plot.outline, curbs),
      buildings: plot.buildings.size,
      neighbors: neighbors(plat.plots, bounds, id),
    }
  })
}

pub spec fn share_an_edge(plots: [Plot], a: ParcelId, b: ParcelId) -> Bool {
  opaque

  a != b and a < plots.size and b < plots.size and any edge: Segment {
    is_on_outline(edge, plots[a].outline) and is_on_outline(edge, plots[b].outline)
  }
}

fn neighbors(plots: [Plot], bounds: [Bounds], id: ParcelId) -> List<ParcelId> {
  proved require id < plots.size and bounds.size == plots.size
  proved require every at, plot in plots {
    every corner in plot.outline { bounds[at].holds(corner) }
  }

  claim every other: ParcelId { result.has(other) == share_an_edge(plots, id, other) }

  boundary = sides(plots[id].outline)
  var found = List<ParcelId>()
  for other, plot in plots {
    invariant every done: ParcelId {
      found.has(done) == (done < other and share_an_edge(plots, id, done))
    }

    if other == id or not bounds[other].meets(bounds[id]) { continue }
    if not shared_edges(boundary, sides(plot.outline)).is_empty() { found.push(other) }
  }

  found
}

// Rounded down to whole feet. A corner lot gets both of its streets.
fn frontage(outline: [Point], curbs: [Segment]) -> Int {
  bounds = Bounds.around(outline)
  nearby = curbs.filter(curb => bounds.meets(curb.bounds()))
  whole(shared_edges(sides(outline), nearby).sum(edge => edge.length()).floor())
}

fn divide_land(outline: [Point], floods: [Triangle], strips: [Triangle]) -> Land {
  var rest = Remainder(outline)
  total = acres(rest)
  rest.cut_out(floods)
  dry = acres(rest)
  rest.cut_out(strips)
  usable = acres(rest)
  Land { usable, flood: total - dry, protected: dry - usable }
}

// To the nearest square foot, and then rounded down, so that rounding doesn't make a site qualify.
fn acres(land: Remainder) -> Acres {
  Acres.units(whole(land.square_feet().round()) * 100 / square_feet_per_acre)
}

fn whole(number: F64) -> Int { number.to_int() else panic("a measurement is finite") }
