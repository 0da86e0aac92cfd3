// When nothing qualifies, finds the least that each need would have to give for something to.
import ../land/parcel { Acres, Parcel, Zone }
import ./groups { Group, Needs }
import ./shortfalls

pub type Concession = area(Acres) | frontage(Int) | owners(Int) | zones(List<Zone>) | allow_all

// `candidates` are all the joined groups. One that misses on just one need suggests a concession.
pub fn suggest(parcels: [Parcel], needs: Needs, candidates: [Group]) -> List<Concession> {
  var areas = List<Acres>(), frontages = List<Int>(), owner_counts = List<Int>()
  var others = Set<Concession>()
  for group in candidates {
    [only] = shortfalls.of(parcels, needs, group) else continue
    match only {
      :area(missing) => areas.push(needs.area - missing)
      :frontage(missing) => frontages.push(needs.frontage - missing)
      :owners => owner_counts.push(groups.owners(parcels, group).size)
      :zoning => others.add(:zones(missing_zones(parcels, needs, group)))
      :ruled_out => others.add(:allow_all)
    }
  }

  var found = List<Concession>()
  if areas.max() is some(area) { found.push(:area(area)) }
  if frontages.max() is some(feet) { found.push(:frontage(feet)) }
  if owner_counts.min() is some(count) { found.push(:owners(count)) }
  found + others.keys()
}

fn missing_zones(parcels: [Parcel], needs: Needs, group: Group) -> List<Zone> {
  Zone.all.filter(
    zone => not needs.zones.has(zone) and group.any(id => parcels[id].deed.zone == zone)
  )
}

pub fn Concession.apply(self, edit needs: Needs) {
  match self {
    :area(area) => needs.area = area
    :frontage(feet) => needs.frontage = feet
    :owners(count) => needs.max_owners = count
    :zones(added) => needs.zones = Zone.all.filter(zone => needs.zones.has(zone) or added.has(zone))
    :allow_all => needs.ruled_out.clear()
  }
}
