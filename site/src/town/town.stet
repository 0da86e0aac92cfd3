// Tansy Ford, the made-up town. It's invented and measured when the page is built.
import random { Rng }
import ../land/clipping { Remainder, Triangle }
import ../land/geometry { Bounds, Point }
import ../land/parcel { Deed, ParcelId, Zone }
import ../land/survey { Plat, Plot }
import ./buildings
import ./character { Character, character_of }
import ./lots { Lot }
import ./streets { Block, Street }
import ./terrain

pub const name = "Tansy Ford"
const invented = invent(7)
pub const plat = invented.plat
pub const parcels = survey.measure(plat)
pub const patch_outlines = survey.patch_outlines(plat)
pub const ids = List.filled_by(parcels.size, id => ParcelId(id))

// The cells of each parcel's block.
pub const blocks = invented.blocks

data Invention { plat: Plat, blocks: List<Bounds> }

pub fn bounds_of(group: [ParcelId]) -> Bounds {
  Bounds.around(group.flat_map(id => plat.plots[id].outline))
}

// A point for a group's pin. The middle of its bounds may be on someone else's land.
pub fn heart_of(group: [ParcelId]) -> Point {
  middle = bounds_of(group).middle()
  group.map(id => plat.plots[id].label_at).min_by(point => point.distance_to(middle))
    else panic("a group has a parcel")
}

const surnames = """
  Abbott Adeyemi Baptiste Becker Castillo Chen Dalton Dubois Eriksen Farouk Fitch Garza Haddad Holt
  Ibarra Ito Jensen Kaur Kowalski Lindqvist Mbeki Moreno Nakamura Novak Okafor Olsen Patel Pruitt
  Quinn Reyes Rossi Sandoval Silva Tanaka Thorne Ueda Vance Walsh Whitlock Yoon Zamora Ziegler
  """.words()
  .list()

fn invent(seed: Int) -> Invention {
  var rng = random.new(seed)
  roads = streets.streets()
  strips = [terrain.creek(1.9), terrain.pipeline(), terrain.rail_trail()]
  protected = strips.flat_map(strip => strip.triangles())
  var plots = List<Plot>(), cells = List<Bounds>()
  for block in streets.blocks() {
    for plot in settle(block, roads, protected, edit rng) {
      plots.push(plot)
      cells.push(block.cells)
    }
  }

  curbs = roads.map(road => terrain.trace_outline(road.cells.corners()))
  Invention {
    plat: Plat { plots, streets: curbs, floods: [terrain.flood_plain()], strips },
    blocks: cells,
  }
}

fn settle(block: Block, roads: [Street], protected: [Triangle], edit rng: Rng) -> List<Plot> {
  usual = character_of(block.zone)
  var plots = List<Plot>(), owner = new_owner(block.zone, edit rng)
  for lot in lots.subdivide(block.cells, usual.lot_size, edit rng) {
    // Lots that follow one another are often neighbors, so some owners get several side by side.
    if rng.chance(0.68) { owner = new_owner(block.zone, edit rng) }
    street = nearest_street(lot.yard, roads)
    built = buildings.build(lot.yard, street, usual, edit rng).filter(it => is_clear(it, protected))
    value = assess(lot, built.size, usual, edit rng)
    deed = Deed { address: address(lot.yard, street), owner, zone: block.zone, value }
    plots.push(Plot {
      deed,
      outline: terrain.trace_outline(lot.corners),
      buildings: built,
      label_at: terrain.middle_of(lot.yard),
    })
  }

  plots
}

fn is_clear(building: [Point], protected: [Triangle]) -> Bool {
  var rest = Remainder(building)
  rest.cut_out(protected)
  rest == Remainder(building)
}

fn nearest_street(yard: Bounds, roads: [Street]) -> Street {
  roads.min_by(road => gap(yard, road.cells)) else panic("the town has streets")
}

fn gap(a: Bounds, b: Bounds) -> Int {
  max(0, max(a.left - b.right, b.left - a.right)) + max(0, max(a.top - b.bottom, b.top - a.bottom))
}

// Numbers rise to the east and south, and are odd on one side. A lot that's behind others gets a
// letter for how far back it is.
fn address(yard: Bounds, street: Street) -> Text {
  (along, is_odd) = if street.runs_east {
    (yard.left, yard.top < street.cells.top)
  } else {
    (yard.top, yard.left < street.cells.left)
  }

  number = 100 + 6 * along + if is_odd { 1 } else { 0 }
  letter = ["", "A", "B", "C", "D"][gap(yard, street.cells).ceil_div(3)]
  "{number}{letter} {street.name}"
}

fn new_owner(zone: Zone, edit rng: Rng) -> Text {
  family = surnames[rng.below(surnames.size)]
  match zone {
    :residential => "{Char("ABCDEFGHJKLMNPRSTW"[rng.below(18)])}. {family}"
    :commercial => "{family} {["Holdings", "& Sons", "Properties"][rng.below(3)]}"
    :industrial => "{family} {["Milling", "Freight", "Lumber"][rng.below(3)]}"
    :civic => ["Town of {name}", "Parks District", "Tansy County"][rng.below(3)]
    :farm => "{family} {["Farms", "Orchards", "Dairy"][rng.below(3)]}"
  }
}

// In whole thousands of dollars.
fn assess(lot: Lot, building_count: Int, usual: Character, edit rng: Rng) -> Int {
  dollars = lot.cells * usual.land_value + building_count * usual.building_value
  dollars * rng.between(80, 125) / 100_000 * 1000
}
