// Shapes for the tests to share.
import ./geometry { Outline, Point }

pub fn rectangle(left: Int, top: Int, right: Int, bottom: Int) -> Outline {
  [Point(left, top), Point(right, top), Point(right, bottom), Point(left, bottom)]
}

// Counts the sides that a ray to the east crosses.
pub fn encloses(outline: [Point], x: F64, y: F64) -> Bool {
  var is_inside = false
  for i, a in outline {
    b = outline[(i + 1) % outline.size]
    if (F64(a.y) > y) == (F64(b.y) > y) { continue }
    if x < F64(a.x) + F64(b.x - a.x) * (y - F64(a.y)) / F64(b.y - a.y) { is_inside = not is_inside }
  }

  is_inside
}
