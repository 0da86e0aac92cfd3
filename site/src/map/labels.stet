// The names of streets and landmarks on the map.
import math { pi }
import ../land/geometry { Point }
import ../town/streets { Street }
import ../town/terrain { map_point }

data Label { text: Text, at: Point, degrees: F64 }

const street_names = streets.streets().flat_map(street => names_of(street))

const landmarks = [
  between("Tansy River", map_point(107.0, 55.5), map_point(117.0, 55.5)),
  between("Tansy River", map_point(42.0, 55.5), map_point(52.0, 55.5)),
  between("Mill Creek", map_point(8.0, -1.8), map_point(14.0, -1.8)),
  between("Gas pipeline", Point(4590, 0), Point(4964, 800)),
  between("Rail trail", map_point(112.0, 94.0), map_point(124.0, 94.0)),
]

// A street is named twice, and an avenue on two of its pieces.
fn names_of(street: Street) -> List<Label> {
  (x, y) = (F64(street.cells.left) + 0.5, F64(street.cells.top) + 0.5)
  if street.runs_east {
    [4.0, 97.0].map(from => between(street.name, map_point(from, y), map_point(from + 10.0, y)))
  } else if street.cells.top is 28 | 73 {
    [between(street.name, map_point(x, y + 10.0), map_point(x, y))]
  } else {
    []
  }
}

fn between(text: Str, from: Point, to: Point) -> Label {
  degrees = F64(to.y - from.y).atan2(F64(to.x - from.x)) * 180.0 / pi
  Label { text, at: Point((from.x + to.x) / 2, (from.y + to.y) / 2), degrees }
}

pub view Labels() {
  <g class="street-names"><Names labels={street_names}/></g>
  <g class="landmarks"><Names labels={landmarks}/></g>
}

view Names(labels: [Label]) {
  for i, label in labels key i {
    <text transform="translate({label.at.x} {label.at.y}) rotate({label.degrees})">
      {label.text}
    </text>
  }
}
