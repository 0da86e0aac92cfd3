// What the lots of each zone are usually like.
import ../land/parcel { Zone }

// Sizes are in cells of the grid, and values are in dollars for a cell of land or a building.
pub data Character {
  lot_size: Int,
  vacancy: F64,
  building_spacing: Int,
  building_width: F64,
  land_value: Int,
  building_value: Int,
}

pub fn character_of(zone: Zone) -> Character {
  (lot_size, vacancy, building_spacing, building_width, land_value, building_value) = figures(zone)
  Character { lot_size, vacancy, building_spacing, building_width, land_value, building_value }
}

table figures(zone: Zone) -> (Int, F64, Int, F64, Int, Int) {
  :residential => (20, 0.16, 2, 1.0, 5_000, 190_000)
  :commercial  => (15, 0.08, 2, 1.5, 11_000, 380_000)
  :industrial  => (42, 0.25, 4, 2.6, 3_600, 470_000)
  :civic       => (44, 0.55, 5, 2.1, 4_200, 650_000)
  :farm        => (70, 0.45, 4, 1.1, 1_100, 120_000)
}
