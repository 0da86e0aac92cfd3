// The lie of the land. The town is planned on a square grid of cells, which is then bent to follow
// the river. Two lots that meet on the grid get the very same points, so they still meet afterward.
import ../land/geometry { Bounds, Outline, Point, Segment, sides }
import ../land/ribbon { Ribbon }

pub const cell_feet = 50

// The rows of cells that are left clear for the river.
pub const north_bank = 53
pub const south_bank = 58

const river_row = F64(north_bank + south_bank) / 2.0

// Where a point of the grid is on the map.
pub fn map_point(x: F64, y: F64) -> Point {
  meander = 250.0 * (x / 15.0 + 0.9).sin() + 45.0 * (x / 6.5).sin()
  distance = (y - river_row) / 36.0
  east = x * F64(cell_feet) + 110.0 * (y / 17.0 + 0.6).sin() + 60.0 * (x / 19.0 + y / 14.0).sin()
  south = y * F64(cell_feet) + meander * (-distance * distance).exp()
  Point(nearest_foot(east), nearest_foot(south))
}

pub fn middle_of(cells: Bounds) -> Point {
  map_point(F64(cells.left + cells.right) / 2.0, F64(cells.top + cells.bottom) / 2.0)
}

fn nearest_foot(feet: F64) -> Int { feet.round().to_int() else panic("the town is finite") }

// Walks round a shape on the grid a cell at a time, so that its sides bend with the land.
pub fn trace_outline(corners: [Point]) -> Outline {
  sides(corners).flat_map(side => {
    (across, down) = (side.to.x - side.from.x, side.to.y - side.from.y)
    steps = max(across.abs(), down.abs())
    List.filled_by(
      steps,
      i => map_point(F64(side.from.x + across * i / steps), F64(side.from.y + down * i / steps)),
    )
  })
}

pub fn river() -> Ribbon {
  along_river(x => 1.7 + 0.3 * (x / 5.0).sin(), x => 1.7 + 0.3 * (x / 7.0).cos())
}

pub fn flood_plain() -> Ribbon {
  along_river(
    x => 7.5 + 3.8 * (x / 15.0 + 0.9).sin() + 1.1 * (x / 4.3).sin(),
    x => 8.5 - 4.6 * (x / 14.0 + 0.6).sin() + 1.2 * (x / 3.7).cos(),
  )
}

// `north` and `south` say how many cells it reaches from the middle of the river, at each column.
// It runs on far past the town, to the edges of a wide window.
fn along_river(north: fn(F64) -> F64, south: fn(F64) -> F64) -> Ribbon {
  Ribbon {
    rungs: List.filled_by(220, i => {
      x = F64(i) * 1.5 - 90.0
      Segment { from: map_point(x, river_row - north(x)), to: map_point(x, river_row + south(x)) }
    }),
  }
}

// The creek that comes down from the north, with this many cells on each side of its middle.
pub fn creek(reach: F64) -> Ribbon {
  Ribbon {
    rungs: List.filled_by(100, i => {
      y = river_row - F64(i)
      x = 21.0 + y * 0.36 + 2.6 * (y / 5.0).sin() + 0.6 * (y / 1.9).sin()
      Segment { from: map_point(x - reach, y), to: map_point(x + reach, y) }
    }),
  }
}

pub fn pipeline() -> Ribbon {
  Ribbon {
    rungs: [
      Segment { from: Point(3500, -2200), to: Point(3620, -2200) },
      Segment { from: Point(7900, 7200), to: Point(8020, 7200) },
    ],
  }
}

pub fn rail_trail() -> Ribbon {
  Ribbon {
    rungs: List.filled_by(66, i => {
      x = F64(i) * 5.0 - 90.0
      y = 85.0 + 9.0 * ((x - 62.0) / 36.0).sin()
      Segment { from: map_point(x, y - 0.9), to: map_point(x, y + 0.9) }
    }),
  }
}
