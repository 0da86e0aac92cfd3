import ../land/geometry { Bounds }
import ../land/shapes { encloses }
import ../rules/search

// The streets bend, so on the map one of these is west of its corner, and the other is north.
test "a group is named for the side of the street that it's on" {
  expect name_of([219]) == "Main St & Alder Ave, SE"
  expect name_of([369]) == "Ferry St & Birch Ave, SE"
}

// These are the farms south of Willow St, which a middle school's search finds as one location.
test "a group isn't named for another block's corner" {
  expect name_of([477, 479, 480, 482, 484, 485]) == "Meadow Rd & Hazel Ave, NE"
}

// A street along the block, an avenue that meets that stretch of it, and a side that the block is
// on.
fn true_names(block: Bounds) -> List<Text> {
  var names = List<Text>()
  for street in streets.streets().filter(road => road.runs_east) {
    if street.cells.top != block.bottom and street.cells.bottom != block.top { continue }
    north_south = if street.cells.top == block.bottom { "N" } else { "S" }
    for avenue in streets.streets().filter(road => not road.runs_east) {
      if avenue.cells.top != street.cells.bottom and avenue.cells.bottom != street.cells.top {
        continue
      }

      corner = "{street.name} & {avenue.name}, {north_south}"
      if block.left <= avenue.cells.right < block.right { names.push("{corner}E") }
      if block.left < avenue.cells.left <= block.right { names.push("{corner}W") }
    }
  }

  names
}

test "every group in town, and every whole block, has a name that's true of its block" {
  set_time_limit(120s)
  groups = search.all_groups(town.parcels)
  var named = 0
  for block in streets.blocks() {
    (outline, names) = (terrain.trace_outline(block.cells.corners()), true_names(block.cells))
    inside = town.ids.filter(id => {
      at = town.plat.plots[id].label_at
      encloses(outline, F64(at.x), F64(at.y))
    })

    expect names.has(name_of(inside))
    for group in groups.filter(it => inside.has(it[0])) {
      expect names.has(name_of(group))
      named += 1
    }
  }

  expect named == groups.size
}
