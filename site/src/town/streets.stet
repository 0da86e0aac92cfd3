// The town's streets and the blocks between them, in cells of the grid.
import ../land/geometry { Bounds }
import ../land/parcel { Zone }
import ./terrain { north_bank, south_bank }

pub data Street { name: Text, cells: Bounds, runs_east: Bool = false }
pub data Block { zone: Zone, cells: Bounds }

// Each street runs east along a row, and each avenue runs south along a column.
const street_rows: List<(Text, Int)> = [
  ("Ridge Rd", 0), ("Orchard St", 14), ("Chapel St", 27), ("Main St", 39),
  ("Ferry St", 72), ("Willow St", 84), ("Meadow Rd", 98),
]

const avenues: List<(Text, Int)> = [
  ("Alder Ave", 0), ("Birch Ave", 17), ("Cedar Ave", 34), ("Dogwood Ave", 50), ("Elm Ave", 65),
  ("Fir Ave", 79), ("Grove Ave", 94), ("Hazel Ave", 110), ("Ivy Ave", 127), ("Juniper Ave", 144),
]

const bridges = [2, 4, 6]

// A row of blocks, with a letter for each one's zone. A dash carries a block on through an avenue.
data Row { top: Int, bottom: Int, plan: Text }

const rows = [
  Row { top: 1, bottom: 14, plan: "f-rrrrrf-" },
  Row { top: 15, bottom: 27, plan: "rrrvrr-rr" },
  Row { top: 28, bottom: 39, plan: "rrrcccrri" },
  Row { top: 40, bottom: north_bank, plan: "r-rcvci-i" },
  Row { top: south_bank, bottom: 72, plan: "f-rcr-iii" },
  Row { top: 73, bottom: 84, plan: "rrrrrrri-" },
  Row { top: 85, bottom: 98, plan: "f--rrvrf-" },
]

table zone_of(letter: u8) -> Zone? {
  'r'  => :residential
  'c'  => :commercial
  'i'  => :industrial
  'v'  => :civic
  'f'  => :farm
  else => none
}

pub fn blocks() -> List<Block> {
  var all = List<Block>()
  for row in rows {
    for i, letter in row.plan.bytes {
      (left, right) = (avenues[i].1 + 1, avenues[i + 1].1)
      match zone_of(letter) {
        some(zone) => all.push(Block { zone, cells: Bounds(left, row.top, right, row.bottom) })
        none => all[all.size - 1].cells.right = right
      }
    }
  }

  all
}

// An avenue has a piece for each row of blocks, so that no two streets overlap.
pub fn streets() -> List<Street> {
  east_edge = avenues[avenues.size - 1].1 + 1
  var all = street_rows.map(((name, y)) => Street {
    name,
    cells: Bounds(0, y, east_edge, y + 1),
    runs_east: true,
  })

  for i, (name, x) in avenues {
    for row in rows {
      if row.plan.bytes.get(i) != '-' {
        all.push(Street { name, cells: Bounds(x, row.top, x + 1, row.bottom) })
      }
    }

    if bridges.has(i) {
      all.push(Street { name, cells: Bounds(x, north_bank, x + 1, south_bank) })
    }
  }

  all
}

test "no street or block overlaps another" {
  all = streets().map(street => street.cells) + blocks().map(block => block.cells)
  for i, a in all {
    for b in all[..i] {
      expect a.right <= b.left or b.right <= a.left or a.bottom <= b.top or b.bottom <= a.top
    }
  }
}
