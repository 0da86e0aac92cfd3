// Why a group of parcels doesn't meet the needs.
import ../land/parcel { Acres, Parcel, ParcelId }
import ./groups { Needs }

// An area or a frontage is how much is missing.
pub type Shortfall = area(Acres) | frontage(Int) | owners | zoning | ruled_out

pub fn of(parcels: [Parcel], needs: Needs, group: [ParcelId]) -> List<Shortfall> {
  require group.all(id => id < parcels.size)
  claim result.is_empty() == needs.are_met_by(parcels, group)

  var found = List<Shortfall>()
  (area, frontage) = (groups.usable_area(parcels, group), groups.frontage(parcels, group))
  if area < needs.area { found.push(:area(needs.area - area)) }
  if frontage < needs.frontage { found.push(:frontage(needs.frontage - frontage)) }
  if groups.owners(parcels, group).size > needs.max_owners { found.push(:owners) }
  if group.any(id => not needs.zones.has(parcels[id].deed.zone)) { found.push(:zoning) }
  if group.any(id => needs.ruled_out.has(id)) { found.push(:ruled_out) }
  found
}
