// Names a place after the nearest street corner.
import ../land/geometry { Point }
import ../land/parcel { ParcelId }
import ./streets { Street }
import ./terrain
import ./town

data Crossing { name: Text, at: Point }

const crossings = crossings_of(streets.streets())

fn crossings_of(roads: [Street]) -> List<Crossing> {
  var all = List<Crossing>()
  for street in roads.filter(road => road.runs_east) {
    for avenue in roads.filter(road => not road.runs_east and road.cells.meets(street.cells)) {
      at = terrain.place(F64(avenue.cells.left) + 0.5, F64(street.cells.top) + 0.5)
      all.push(Crossing { name: "{street.name} & {avenue.name}", at })
    }
  }

  all
}

pub fn name_of(group: [ParcelId]) -> Text { name_at(town.bounds_of(group).middle()) }

fn name_at(point: Point) -> Text {
  nearest = crossings.min_by(crossing => point.distance_to(crossing.at))
    else panic("the town's streets cross")
  north_south = if point.y < nearest.at.y { "N" } else { "S" }
  east_west = if point.x < nearest.at.x { "W" } else { "E" }
  "{nearest.name}, {north_south}{east_west}"
}

expect name_at(terrain.place(4.0, 4.0)) == "Ridge Rd & Alder Ave, SE"
expect name_at(terrain.place(62.0, 80.0)) == "Willow St & Elm Ave, NW"
