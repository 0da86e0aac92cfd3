import ./grid { lot, needing, row }
import ./groups { Group }

fn located(measure: Measure) -> List<Location> {
  town = row([
    lot(9, buildings: 3, value: 900), lot(0), lot(5, buildings: 2, value: 500),
    lot(6, buildings: 0, value: 700), lot(6, buildings: 2, value: 100),
  ])
  gathered = clusters.gather([[0, 1], [1, 2], [3], [4]])
  best_first(town, needing(5), gathered, ["West", "Middle", "East"], measure)
}

fn listed(measure: Measure) -> List<List<Group>> {
  located(measure).map(location => location.sites.map(site => site.parcels))
}

// Two locations tie on usable land, and two on buildings.
test "locations go by their best sites, and the other measures settle a tie" {
  expect listed(:usable) == [[[0, 1], [1, 2]], [[3]], [[4]]]
  expect listed(:buildings) == [[[3]], [[4]], [[1, 2], [0, 1]]]
  expect listed(:value) == [[[4]], [[1, 2], [0, 1]], [[3]]]
}

test "a location keeps its name wherever the order puts it" {
  expect located(:value).map(location => location.name) == ["East", "West", "Middle"]
}

expect best_first([], needing(5), [], [], :value).is_empty()
