// Puts buildings on a lot, in a row along the side that's nearest its street.
import random { Rng }
import ../land/geometry { Bounds, Outline }
import ./character { Character }
import ./streets { Street }
import ./terrain { map_point }

pub fn build(yard: Bounds, street: Street, character: Character, edit rng: Rng) -> List<Outline> {
  if rng.chance(character.vacancy) { return [] }

  // Work as if the street ran east, and turn the answer back if it doesn't.
  (lot, road) = if street.runs_east {
    (yard, street.cells)
  } else {
    (turned(yard), turned(street.cells))
  }

  count = rng.between(1, (lot.width() / character.building_spacing).clamp(1, 3))
  slot = F64(lot.width()) / F64(count)
  List.filled_by(count, i => {
    width = min(character.building_width * (0.8 + 0.45 * rng.float()), slot - 0.5)
    depth = min(character.building_width * (0.7 + 0.45 * rng.float()), F64(lot.height()) - 1.2)
    setback = 0.4 + 0.4 * rng.float()
    left = F64(lot.left) + slot * (F64(i) + 0.5) - width / 2.0
    top = if road.top < lot.top {
      F64(lot.top) + setback
    } else {
      F64(lot.bottom) - setback - depth
    }

    corners = [(left, top), (left + width, top), (left + width, top + depth), (left, top + depth)]
    corners.map(((x, y)) => if street.runs_east { map_point(x, y) } else { map_point(y, x) })
  })
}

fn turned(cells: Bounds) -> Bounds { Bounds(cells.top, cells.left, cells.bottom, cells.right) }
