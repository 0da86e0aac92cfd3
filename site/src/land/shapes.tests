// Shapes for the tests to share.
import ./geometry { Outline, Point }

pub fn rectangle(left: Int, top: Int, right: Int, bottom: Int) -> Outline {
  [Point(left, top), Point(right, top), Point(right, bottom), Point(left, bottom)]
}
