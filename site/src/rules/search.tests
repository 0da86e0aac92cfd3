import random
import ../land/parcel { Acres }
import ./grid { grid, in_one_piece, lot, needing, patched, random_needs, random_town, row }
import ./slow_search

fn sites(parcels: [Parcel], needs: Needs) -> List<Group> {
  find_sites(parcels, needs).map(site => site.sorted()).sorted()
}

test "a parcel that's just big enough is a site, and isn't also listed with its neighbor" {
  expect sites(row([lot(5), lot(1)]), needing(5)) == [[0]]
  expect sites(row([lot(4.99), lot(1)]), needing(5)) == [[0, 1]]
}

test "parcels across a corner need a third to join them" {
  town = grid(2, [lot(3), lot(0), lot(0), lot(3)])
  expect sites(town, needing(6)) == [[0, 1, 3], [0, 2, 3]]
}

test "a group has at most four parcels" {
  town = row(List.filled(5, lot(1)))
  expect sites(town, needing(4)) == [[0, 1, 2, 3], [1, 2, 3, 4]]
  expect sites(town, needing(5)).is_empty()
}

test "an owner of several parcels counts once" {
  town =
    row([lot(1, owner: "Ames"), lot(1, owner: "Bell"), lot(1, owner: "Ames"), lot(1, owner: "Cho")])
  expect sites(town, needing(3, max_owners: 2)) == [[0, 1, 2]]
  expect sites(town, needing(3, max_owners: 1)).is_empty()
}

test "a large parcel with no street joins a small one that has one" {
  expect sites(row([lot(9), lot(0.2, frontage: 100)]), needing(5, frontage: 100)) == [[0, 1]]
}

test "a parcel that's in the wrong zone or ruled out can't join two others" {
  expect sites(row([lot(3), lot(3, zone: :industrial), lot(3)]), needing(6)).is_empty()
  expect sites(row([lot(3), lot(3), lot(3)]), Needs { ..needing(6), ruled_out: [1] }).is_empty()
}

test "with nothing asked for, each parcel is a site by itself" {
  expect sites(row([lot(0), lot(1)]), needing(0)) == [[0], [1]]
  expect sites([], needing(0)).is_empty()
}

test "in one piece, the acres and the frontage can't come from different pieces" {
  town = [patched([(5, 0), (1, 100)])]
  expect sites(town, needing(5, frontage: 100)) == [[0]]
  expect sites(town, in_one_piece(needing(5, frontage: 100))).is_empty()
}

test "a parcel that's only enough in pieces doesn't rule out the group that joins them" {
  town = row([patched([(3, 0), (2, 0)]), lot(0.01)])
  expect sites(town, needing(5)) == [[0]] and sites(town, in_one_piece(needing(5))) == [[0, 1]]
}

test "the search agrees with trying every subset" (seed: u32) {
  var rng = random.new(seed)
  (town, needs) = (random_town(edit rng), random_needs(edit rng))
  expect sites(town, needs)
    == slow_search.sites_among(town, needs, [0, 1, 2, 3, 4, 5, 6, 7, 8]).sorted()
}

test "a square of nine has each of its 79 connected groups once" {
  town = grid(3, List.filled(9, lot(1)))
  found = all_groups(town).map(group => group.sorted()).sorted()
  expect [1, 2, 3, 4].map(size => found.count(group => group.size == size)) == [9, 12, 22, 36]
  expect found == slow_search.groups_among(town, [0, 1, 2, 3, 4, 5, 6, 7, 8]).sorted()
}
