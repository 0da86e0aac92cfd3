import random
import ../land/parcel { Acres }
import ./grid { in_one_piece, lot, needing, patched, random_needs, random_town, row }
import ./slow_search

test "each need gives as little as it can" {
  town =
    row([lot(3, owner: "Ames"), lot(2, owner: "Bell"), lot(1, owner: "Cho"), lot(9, zone: :farm)])
  expect suggest(town, needing(5, max_owners: 1), search.all_groups(town))
    == [:area(3), :owners(2), :zones([:farm])]
}

test "every concession that's suggested leads to a site" (seed: u32) {
  var rng = random.new(seed)
  (town, needs) = (random_town(edit rng), random_needs(edit rng))
  for concession in suggest(town, needs, search.all_groups(town)) {
    var eased = copy needs
    concession.apply(edit eased)
    expect not search.find_sites(town, eased).is_empty()
  }
}

test "the frontage that's offered is the most that a large enough group has" {
  town = row([lot(5, frontage: 100), lot(5, frontage: 250), lot(1, frontage: 900, zone: :farm)])
  expect suggest(town, needing(5, frontage: 400), search.all_groups(town))
    == [:frontage(350), :zones([:farm])]
}

test "a group that misses on two needs suggests nothing" {
  (town, needs) = (row([lot(5)]), Needs { ..needing(5), ruled_out: [0] })
  expect suggest(town, needs, [[0]]) == [:allow_all]
  expect suggest(town, Needs { ..needs, frontage: 1 }, [[0]]).is_empty()
  expect suggest([], needs, []).is_empty()
}

test "two zones aren't offered when one of them is enough" {
  town = row([lot(5, zone: :farm), lot(1, zone: :civic)])
  expect suggest(town, needing(5), search.all_groups(town)) == [:zones([:farm])]
  expect suggest(town, needing(6), search.all_groups(town)) == [:zones([:civic, :farm])]
}

test "in one piece, what's offered is the most that a piece with the other need has" {
  town = [patched([(6, 100), (5, 150), (4, 300), (3, 900)])]
  expect suggest(town, in_one_piece(needing(5, frontage: 300)), [[0]])
    == [:area(4), :frontage(150), :allow_pieces]
  expect suggest(town, in_one_piece(needing(19, frontage: 300)), [[0]]) == [:area(4)]
  expect suggest(town, in_one_piece(needing(7, frontage: 901)), [[0]]) == [:allow_pieces]
}

fn has_site(town: [Parcel], needs: Needs) -> Bool {
  not slow_search.sites_among(town, needs, [0, 1, 2, 3, 4, 5, 6, 7, 8]).is_empty()
}

test "the offers are those that easing each need a notch at a time would find" (seed: u32) {
  var rng = random.new(seed)
  town = random_town(edit rng)
  var needs = random_needs(edit rng)
  while has_site(town, needs) {
    if rng.chance(0.5) { needs.area += 0.5 } else { needs.frontage += 100 }
  }

  // No four of a random town's parcels have more than 8 acres or 800 feet.
  (areas, frontages) =
    (List.filled_by(17, n => Acres.units(n * 50)), List.filled_by(9, n => n * 100))
  var expected = List<Concession>()
  if areas.last_where(it => has_site(town, Needs { ..needs, area: it })) is some(area) {
    expected.push(:area(area))
  }

  if frontages.last_where(it => has_site(town, Needs { ..needs, frontage: it })) is some(feet) {
    expected.push(:frontage(feet))
  }

  if [1, 2, 3, 4].first_where(it => has_site(town, Needs { ..needs, max_owners: it }))
      is some(count) {
    expected.push(:owners(count))
  }

  if has_site(town, Needs { ..needs, zones: Zone.all }) { expected.push(:zones([:industrial])) }
  if has_site(town, Needs { ..needs, ruled_out: [] }) { expected.push(:allow_all) }
  if has_site(town, Needs { ..needs, in_one_piece: false }) { expected.push(:allow_pieces) }

  offers = suggest(town, needs, search.all_groups(town))
  expect offers.size == expected.size and expected.all(offer => offers.has(offer))
}
