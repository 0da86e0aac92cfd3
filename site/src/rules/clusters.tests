type Id = Int where 0 <= it <= 15

fn gathered(sites: [Group]) -> List<List<Group>> {
  gather(sites).map(cluster => cluster.sites.sorted()).sorted()
}

test "sites that share a parcel are gathered, and others stay apart" {
  expect gathered([[0, 1], [3, 4], [1, 2]]) == [[[0, 1], [1, 2]], [[3, 4]]]
  expect gathered([]).is_empty()
}

test "a later site can bridge two clusters" {
  [cluster] = gather([[0, 1], [3, 4], [1, 2, 3]]) else panic("there should be one cluster")
  expect cluster.sites.size == 3 and cluster.parcels.sorted() == [0, 1, 2, 3, 4]
}

test "a cluster has just the parcels that a chain of overlaps leads to" (pairs: List<(Id, Id)>) {
  sites: List<Group> = pairs.map(((a, b)) => Set.of([ParcelId(a), ParcelId(b)]).keys())
  for cluster in gather(sites) {
    var reached = Set.of(cluster.sites[0])
    for _ in sites {
      for site in sites {
        if site.any(id => reached.has(id)) {
          for id in site { reached.add(id) }
        }
      }
    }

    expect cluster.parcels.sorted() == reached.keys().sorted()
  }
}
