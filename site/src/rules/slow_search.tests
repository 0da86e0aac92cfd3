// The spec's rules, tried on every subset of some parcels. It shares no code with the real search.
import ../land/parcel { Acres, Parcel, ParcelId }
import ./groups { Group, Needs }

// `ids` has to be in rising order, as each site that's returned then is.
pub fn sites_among(parcels: [Parcel], needs: Needs, ids: [ParcelId]) -> List<Group> {
  subsets(ids).filter(group => {
    suits(parcels, needs, group) and subsets(group).count(part => suits(parcels, needs, part)) == 1
  })
}

// The subsets that are connected, whatever their figures.
pub fn groups_among(parcels: [Parcel], ids: [ParcelId]) -> List<Group> {
  subsets(ids).filter(group => is_connected(parcels, group))
}

// Those with up to four members.
fn subsets(ids: [ParcelId]) -> List<Group> {
  var all: List<Group> = [[]]
  for id in ids {
    with_id = all.filter(subset => subset.size < 4).map(subset => subset + [id])
    all.append(with_id)
  }

  all
}

fn suits(parcels: [Parcel], needs: Needs, group: [ParcelId]) -> Bool {
  counted: List<(Acres, Int)> = if needs.in_one_piece {
    pieces_of(parcels, group)
  } else {
    [(group.sum(id => parcels[id].land.usable), group.sum(id => parcels[id].frontage))]
  }

  counted.any(((acres, feet)) => acres >= needs.area and feet >= needs.frontage)
    and group.all(id => needs.zones.has(parcels[id].deed.zone) and not needs.ruled_out.has(id))
    and Set.of(group.map(id => parcels[id].deed.owner)).size <= needs.max_owners
    and is_connected(parcels, group)
}

// The acres and feet of each piece. Every patch begins as its own, and two that touch are merged.
pub fn pieces_of(parcels: [Parcel], group: [ParcelId]) -> List<(Acres, Int)> {
  patches = group.flat_map(id => parcels[id].patches)
  if patches.is_empty() { return [(0, 0)] }
  var labels = List.filled_by(patches.size, i => i)
  for i, patch in patches {
    for j, other in patches {
      (kept, merged) = (labels[i], labels[j])
      if patch.touches.has(other.id) {
        labels = labels.map(label => if label == merged { kept } else { label })
      }
    }
  }

  var sums = Map<Int, (Acres, Int)>()
  for i, patch in patches {
    edit sum = sums.get_or_insert(labels[i], (0, 0))
    sum = (sum.0 + patch.acres, sum.1 + patch.frontage)
  }

  sums.values()
}

fn is_connected(parcels: [Parcel], group: [ParcelId]) -> Bool {
  not group.is_empty() and reachable(parcels, group[0], group).size == group.size
}

// The parcels that can be walked to from `start` without leaving `within`, in rising order.
pub fn reachable(parcels: [Parcel], start: ParcelId, within: [ParcelId]) -> Group {
  var reached: Group = [start], next = 0
  while next < reached.size {
    for id in parcels[reached[next]].neighbors {
      if within.has(id) and not reached.has(id) { reached.push(id) }
    }

    next += 1
  }

  reached.sorted()
}
