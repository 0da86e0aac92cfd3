import random
import ../land/parcel { ParcelId }
import ./grid { in_one_piece, lot, needing, patched, random_needs, random_town, row }
import ./slow_search

test "each kind of group gets its own verdict" {
  town = row([lot(3), lot(0), lot(3), lot(6), lot(1)])
  expect of(town, needing(6), [0, 2, 1]) == :site
  expect of(town, needing(6), [0, 1]) == :misses([:area(3)])
  expect of(town, needing(6), [2, 3]) == :part_is_enough
  no_groups: List<Group> = [[], [0, 2], [0, 0], [0, 1, 2, 3, 4], [9]]
  for group in no_groups { expect of(town, needing(6), group) == :not_a_group }
}

test "a group's pieces are the last reason, and only if its totals are enough" {
  town = [patched([(2, 300), (3, 100)], zone: :farm)]
  expect of(town, in_one_piece(needing(2, frontage: 300)), [0]) == :misses([:zoning])
  expect of(town, in_one_piece(needing(5, frontage: 400)), [0])
    == :misses([:zoning, :no_piece(3, 100)])
  expect of(town, in_one_piece(needing(6)), [0]) == :misses([:area(1), :zoning])
  expect of(town, in_one_piece(needing(4, frontage: 401)), [0]) == :misses([:frontage(1), :zoning])
}

test "any list of parcels is judged as trying every subset would judge it" (seed: u32) {
  var rng = random.new(seed)
  (town, needs) = (random_town(edit rng), random_needs(edit rng))
  ids: Group = [0, 1, 2, 3, 4, 5, 6, 7, 8]
  (connected, sites) =
    (slow_search.groups_among(town, ids), slow_search.sites_among(town, needs, ids))
  for site in sites { expect of(town, needs, site) == :site }
  for _ in 0..20 {
    group = List.filled_by(rng.below(6), _ => ParcelId(rng.below(10)))
    verdict = of(town, needs, group)
    expect (verdict == :site) == sites.has(group.sorted())
    expect (verdict == :not_a_group) == not connected.has(group.sorted())
  }
}
