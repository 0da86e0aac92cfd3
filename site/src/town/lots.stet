// Divides a block into lots.
import random { Rng }
import ../land/geometry { Bounds, Outline, Point }

// `yard` is a rectangle inside the lot, where its buildings go.
pub data Lot { corners: Outline, yard: Bounds, cells: Int }

const narrowest = 3

pub fn subdivide(block: Bounds, usual_cells: Int, edit rng: Rng) -> List<Lot> {
  is_small_enough = block.area() * 100 <= usual_cells * rng.between(100, 220)
  if is_small_enough or max(block.width(), block.height()) < 2 * narrowest {
    has_room = min(block.width(), block.height()) >= narrowest + 2
    return if has_room and rng.chance(0.4) {
      with_corner_sold(block, edit rng)
    } else {
      [plain(block)]
    }
  }

  (first, second) = halves(block, edit rng)
  subdivide(first, usual_cells, edit rng) + subdivide(second, usual_cells, edit rng)
}

fn halves(block: Bounds, edit rng: Rng) -> (Bounds, Bounds) {
  length = max(block.width(), block.height())
  least = max(narrowest, length / 3)
  cut = rng.between(least, length - least)
  if length == block.width() {
    (Bounds { ..block, right: block.left + cut }, Bounds { ..block, left: block.left + cut })
  } else {
    (Bounds { ..block, bottom: block.top + cut }, Bounds { ..block, top: block.top + cut })
  }
}

fn plain(yard: Bounds) -> Lot { Lot { corners: yard.corners(), yard, cells: yard.area() } }

// A small lot in one corner, and an L-shaped one round it.
fn with_corner_sold(whole: Bounds, edit rng: Rng) -> List<Lot> {
  which = rng.below(4)
  (near, far) = (whole.corners()[which], whole.corners()[(which + 2) % 4])
  inner = Point(
    near.x + (far.x - near.x).clamp(-narrowest, narrowest),
    near.y + (far.y - near.y).clamp(-narrowest, narrowest),
  )

  sold = plain(Bounds.around([near, inner]))
  rest = Lot {
    corners: [
      inner,
      Point(inner.x, near.y),
      Point(far.x, near.y),
      far,
      Point(near.x, far.y),
      Point(near.x, inner.y),
    ],
    yard: Bounds.around([Point(inner.x, near.y), far]),
    cells: whole.area() - sold.cells,
  }

  [rest, sold]
}

test "a block's lots use up all of it" (seed: u32) {
  var rng = random.new(seed)
  expect subdivide(Bounds(3, 5, 20, 18), 16, edit rng).sum(lot => lot.cells) == 17 * 13
}
