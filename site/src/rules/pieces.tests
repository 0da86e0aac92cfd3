import random
import ./grid { lot, patched, random_town, row }
import ./slow_search

fn figures(parcels: [Parcel], group: [ParcelId]) -> List<(Acres, Int)> {
  of(parcels, group).map(piece => (piece.acres, piece.frontage)).sorted()
}

test "a strip parts a lot, unless a neighbor in the group goes round its end" {
  town = row([patched([(3, 100), (2, 40)]), lot(1, frontage: 7)])
  expect figures(town, [0]) == [(2, 40), (3, 100)]
  expect figures(town, [1, 0]) == [(6, 147)]
}

test "a parcel with no usable land joins nothing, and alone is one empty piece" {
  town = row([lot(3), lot(0, frontage: 100), lot(2)])
  expect figures(town, [0, 1, 2]) == [(2, 0), (3, 0)]
  expect figures(town, [1]) == [(0, 0)]
}

test "of two pieces with the same acres, the larger is the one with more frontage" {
  town = [patched([(2, 900), (3, 100), (3, 101), (3, 99)])]
  expect largest(of(town, [0]))?.frontage == 101
}

test "any group has the pieces that merging its patches two at a time finds" (seed: u32) {
  var rng = random.new(seed)
  town = random_town(edit rng)
  for group in slow_search.groups_among(town, [0, 1, 2, 3, 4, 5, 6, 7, 8]) {
    expect figures(town, group.reversed()) == slow_search.pieces_of(town, group).sorted()
  }
}
