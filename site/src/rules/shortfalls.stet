// Why a group of parcels doesn't meet the needs.
import ../land/parcel { Acres, Parcel, ParcelId }
import ./groups { Needs, meets }

// An area or a frontage is how much is missing.
pub type Shortfall = area(Acres) | frontage(Int) | owners | zoning | ruled_out

pub spec fn Shortfall.is_true_of(self, parcels: [Parcel], needs: Needs, group: [ParcelId]) -> Bool {
  require every id in group { id < parcels.size }

  match self {
    :area(missing) =>
      missing > 0 and group.sum(id => parcels[id].land.usable) + missing == needs.area
    :frontage(missing) =>
      missing > 0 and group.sum(id => parcels[id].frontage) + missing == needs.frontage
    :owners => not groups.has_owners_within(parcels, group, needs.max_owners)
    :zoning => any id in group { not needs.zones.has(parcels[id].deed.zone) }
    :ruled_out => any id in group { needs.ruled_out.has(id) }
  }
}

pub fn of(parcels: [Parcel], needs: Needs, group: [ParcelId]) -> List<Shortfall> {
  require group.all(id => id < parcels.size)
  claim result.is_empty() == meets(parcels, needs, group)

  // A need is named just when it isn't met, with just what's missing.
  claim every shortfall: Shortfall {
    result.has(shortfall) == shortfall.is_true_of(parcels, needs, group)
  }

  claim result.all_distinct(shortfall => shortfall)

  var found = List<Shortfall>()
  (area, frontage) = (groups.usable_area(parcels, group), groups.frontage(parcels, group))
  if area < needs.area { found.push(:area(needs.area - area)) }
  if frontage < needs.frontage { found.push(:frontage(needs.frontage - frontage)) }
  if groups.owners(parcels, group).size > needs.max_owners { found.push(:owners) }
  if group.any(id => not needs.zones.has(parcels[id].deed.zone)) { found.push(:zoning) }
  if group.any(id => needs.ruled_out.has(id)) { found.push(:ruled_out) }
  found
}
