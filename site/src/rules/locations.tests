type Id = Int where 0 <= it <= 15

fn gathered(sites: [Group]) -> List<List<Group>> {
  gather(sites).map(location => location.sites.sorted()).sorted()
}

test "sites that share a parcel are gathered, and others stay apart" {
  expect gathered([[0, 1], [3, 4], [1, 2]]) == [[[0, 1], [1, 2]], [[3, 4]]]
  expect gathered([]).is_empty()
}

test "a later site can bridge two locations" {
  [location] = gather([[0, 1], [3, 4], [1, 2, 3]]) else panic("there should be one location")
  expect location.sites.size == 3 and location.parcels.sorted() == [0, 1, 2, 3, 4]
}

test "a location has just the parcels that a chain of overlaps leads to" (pairs: List<(Id, Id)>) {
  sites: List<Group> = pairs.map(((a, b)) => Set.of([ParcelId(a), ParcelId(b)]).keys())
  for location in gather(sites) {
    var reached = Set.of(location.sites[0])
    for _ in sites {
      for site in sites {
        if site.any(id => reached.has(id)) {
          for id in site { reached.add(id) }
        }
      }
    }

    expect location.parcels.sorted() == reached.keys().sorted()
  }
}
