// Names a group of parcels after the nearest street corner on its block.
import ../land/geometry { Bounds, Point }
import ../land/parcel { ParcelId }
import ./streets { Street }
import ./terrain
import ./town

// `cell` is where it is on the grid, and `at` is where it is on the map.
data Crossing { name: Text, cell: Bounds, at: Point }

const crossings = crossings_of(streets.streets())

fn crossings_of(roads: [Street]) -> List<Crossing> {
  var all = List<Crossing>()
  for street in roads.filter(road => road.runs_east) {
    for avenue in roads.filter(road => not road.runs_east and road.cells.meets(street.cells)) {
      cell = Bounds { ..avenue.cells, top: street.cells.top, bottom: street.cells.bottom }
      all.push(Crossing {
        name: "{street.name} & {avenue.name}",
        cell,
        at: terrain.middle_of(cell),
      })
    }
  }

  all
}

pub fn name_of(group: [ParcelId]) -> Text {
  name_at(town.bounds_of(group).middle(), town.blocks[group[0]])
}

// The streets bend, so the grid says which side of one a block is on. Only an avenue that ends
// partway along the block has it on both sides.
fn name_at(point: Point, block: Bounds) -> Text {
  nearest = crossings.filter(it => it.cell.meets(block)).min_by(it => point.distance_to(it.at))
    else panic("every block has a street corner")
  is_west = nearest.cell.left == block.right
    or (nearest.cell.right != block.left and point.x < nearest.at.x)
  north_south = if nearest.cell.top == block.bottom { "N" } else { "S" }
  "{nearest.name}, {north_south}{if is_west { "W" } else { "E" }}"
}

expect name_at(terrain.map_point(4.0, 4.0), Bounds(1, 1, 34, 14)) == "Ridge Rd & Alder Ave, SE"
expect name_at(terrain.map_point(62.0, 80.0), Bounds(51, 73, 65, 84)) == "Willow St & Elm Ave, NW"
