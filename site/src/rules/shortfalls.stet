// Why a group of parcels doesn't meet the needs.
import ../land/parcel { Acres, Parcel, ParcelId }
import ./groups { Needs, meets }
import ./pieces { Piece }

// An area or a frontage is how much is missing from the group's total. If both totals are enough
// but no one piece is, `no_piece` has the acres and feet of the largest.
pub type Shortfall =
  | area(Acres)
  | frontage(Int)
  | owners
  | zoning
  | ruled_out
  | no_piece(Acres, Int)

pub spec fn Shortfall.is_true_of(self, parcels: [Parcel], needs: Needs, group: [ParcelId]) -> Bool {
  require every id in group { id < parcels.size }

  match self {
    :area(missing) =>
      missing > 0 and group.sum(id => parcels[id].land.usable) + missing == needs.area
    :frontage(missing) =>
      missing > 0 and group.sum(id => parcels[id].frontage) + missing == needs.frontage
    :owners => not groups.has_owners_within(parcels, group, needs.max_owners)
    :zoning => any id in group { not needs.zones.has(parcels[id].deed.zone) }
    :ruled_out => any id in group { needs.ruled_out.has(id) }
    :no_piece(acres, feet) => needs.in_one_piece
      and groups.has_enough_in_all(parcels, needs, group)
      and not pieces.has_one_with(parcels, group, needs.area, needs.frontage)
      and any largest: Piece {
        largest.is_largest_with(parcels, group, 0, 0)
          and largest.acres == acres
          and largest.frontage == feet
      }
  }
}

pub fn of(parcels: [Parcel], needs: Needs, group: [ParcelId]) -> List<Shortfall> {
  require group.all(id => id < parcels.size)
  claim result.is_empty() == meets(parcels, needs, group)

  // A need is named just when it isn't met, with just what's missing.
  claim every shortfall: Shortfall {
    result.has(shortfall) == shortfall.is_true_of(parcels, needs, group)
  }

  claim result.all_distinct(shortfall => shortfall)

  proof pieces.none_exceeds_the_totals(parcels, group)
  var found = List<Shortfall>()
  (area, frontage) = (groups.usable_area(parcels, group), groups.frontage(parcels, group))
  if area < needs.area { found.push(:area(needs.area - area)) }
  if frontage < needs.frontage { found.push(:frontage(needs.frontage - frontage)) }
  if groups.owners(parcels, group).size > needs.max_owners { found.push(:owners) }
  if group.any(id => not needs.zones.has(parcels[id].deed.zone)) { found.push(:zoning) }
  if group.any(id => needs.ruled_out.has(id)) { found.push(:ruled_out) }
  if needs.in_one_piece
      and area >= needs.area
      and frontage >= needs.frontage
      and pieces.largest_with(parcels, group, needs.area, needs.frontage) is none {
    largest = pieces.largest_with(parcels, group, 0, 0) else panic("a group has a piece")
    found.push(:no_piece(largest.acres, largest.frontage))
  }

  found
}
