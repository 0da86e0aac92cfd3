import random
import ./grid { lot, needing, random_needs, random_town, row }
import ./search

test "each need gives as little as it can" {
  town =
    row([lot(3, owner: "Ames"), lot(2, owner: "Bell"), lot(1, owner: "Cho"), lot(9, zone: :farm)])
  expect suggest(town, needing(5, max_owners: 1), search.all_groups(town))
    == [:area(3), :owners(2), :zones([:farm])]
}

test "every concession that's suggested leads to a site" (seed: u32) {
  var rng = random.new(seed)
  (town, needs) = (random_town(edit rng), random_needs(edit rng))
  for concession in suggest(town, needs, search.all_groups(town)) {
    var eased = copy needs
    concession.apply(edit eased)
    expect not search.find_sites(town, eased).is_empty()
  }
}
