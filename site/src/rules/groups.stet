// When a group of parcels qualifies as a site.
import json { Json }
import ../land/parcel { Acres, Parcel, ParcelId, Zone }
import ./pieces

pub const max_parcels = 4

pub type NeededArea = Acres where it >= 0, "An area can't be negative."
pub type NeededFeet = Int where it >= 0, "Frontage can't be negative."

// `ruled_out` has the parcels that the planner won't consider. With `in_one_piece`, one piece of
// a group's usable land has to have both the area and the frontage.
pub data Needs {
  area: NeededArea,
  frontage: NeededFeet,
  zones: List<Zone>,
  max_owners: Int,
  ruled_out: List<ParcelId> = [],
  in_one_piece: Bool = false,
}

pub Needs is Json

// Parcels in the order in which they were joined.
pub type Group = List<ParcelId>

pub fn adjoins(parcels: [Parcel], a: ParcelId, b: ParcelId) -> Bool {
  a < parcels.size and parcels[a].neighbors.has(b)
}

// Each parcel is a new one, and shares an edge with one before it. So the group is connected,
// and any set of parcels that's connected can be put in such an order.
pub spec fn is_joined(parcels: [Parcel], group: [ParcelId]) -> Bool {
  every i in 0..group.size {
    group[i] < parcels.size
      and (every earlier in 0..i { group[earlier] != group[i] })
      and (i == 0 or any earlier in 0..i { adjoins(parcels, group[earlier], group[i]) })
  }
}

pub fn usable_area(parcels: [Parcel], group: [ParcelId]) -> Acres {
  group.sum(id => parcels[id].land.usable)
}

pub fn frontage(parcels: [Parcel], group: [ParcelId]) -> Int {
  group.sum(id => parcels[id].frontage)
}

// These people own the whole group between them. One name covers all that its owner has.
spec fn is_owned_by(parcels: [Parcel], group: [ParcelId], names: [Text]) -> Bool {
  every id in group { id < parcels.size and names.has(parcels[id].deed.owner) }
}

pub spec fn has_owners_within(parcels: [Parcel], group: [ParcelId], limit: Int) -> Bool {
  opaque

  any names: List<Text> { names.size <= limit and is_owned_by(parcels, group, names) }
}

// Everyone who owns a parcel of the group, once each.
pub fn owners(parcels: [Parcel], group: [ParcelId]) -> List<Text> {
  claim is_owned_by(parcels, group, result)
  claim every name in result {
    any id in group { parcels[id].deed.owner == name }
  }

  claim every i in 0..result.size {
    every earlier in 0..i { result[earlier] != result[i] }
  }

  // So the list's size is the number of owners: no fewer people own it all.
  claim every limit: Int {
    has_owners_within(parcels, group, limit) == (result.size <= limit)
  }

  var names = List<Text>()
  for id in group {
    if not names.has(parcels[id].deed.owner) { names.push(parcels[id].deed.owner) }
  }

  prove every others: List<Text> {
    if is_owned_by(parcels, group, others) { names.size <= others.size }
  } by {
    pigeonhole(names, name => name, others)
  }

  names
}

pub fn Needs.allows(self, parcels: [Parcel], id: ParcelId) -> Bool {
  id < parcels.size and @zones.has(parcels[id].deed.zone) and not @ruled_out.has(id)
}

// What the claims mean by meeting the needs. It calls none of the code that it checks.
pub spec fn meets(parcels: [Parcel], needs: Needs, group: [ParcelId]) -> Bool {
  opaque

  (every id in group {
    id < parcels.size and needs.zones.has(parcels[id].deed.zone) and not needs.ruled_out.has(id)
  })
    and has_owners_within(parcels, group, needs.max_owners)
    and if needs.in_one_piece {
      pieces.has_one_with(parcels, group, needs.area, needs.frontage)
    } else {
      has_enough_in_all(parcels, needs, group)
    }
}

pub spec fn has_enough_in_all(parcels: [Parcel], needs: Needs, group: [ParcelId]) -> Bool {
  require every id in group { id < parcels.size }

  group.sum(id => parcels[id].land.usable) >= needs.area
    and group.sum(id => parcels[id].frontage) >= needs.frontage
}

pub proof fn order_is_ignored(parcels: [Parcel], needs: Needs, a: [ParcelId], b: [ParcelId]) {
  require is_permutation(a, b)
  claim meets(parcels, needs, a) == meets(parcels, needs, b)
}

pub fn Needs.are_met_by(self, parcels: [Parcel], group: [ParcelId]) -> Bool {
  claim result == meets(parcels, self, group)

  // The totals are quicker to work out than the pieces, and rule out most groups.
  proof pieces.none_exceeds_the_totals(parcels, group)
  usable_area(parcels, group) >= @area
    and frontage(parcels, group) >= @frontage
    and group.all(id => @allows(parcels, id))
    and owners(parcels, group).size <= @max_owners
    and (not @in_one_piece or pieces.largest_with(parcels, group, @area, @frontage) is not none)
}

// The 4 is the spec's, so that a change to `max_parcels` can't change the rule along with the code.
pub spec fn is_candidate(parcels: [Parcel], group: [ParcelId]) -> Bool {
  1 <= group.size <= 4 and is_joined(parcels, group)
}

pub spec fn qualifies(parcels: [Parcel], needs: Needs, group: [ParcelId]) -> Bool {
  is_candidate(parcels, group) and meets(parcels, needs, group)
}

pub fn is_within(part: [ParcelId], whole: [ParcelId]) -> Bool { part.all(id => whole.has(id)) }

// It qualifies, and no smaller part of it does.
pub spec fn is_minimal(parcels: [Parcel], needs: Needs, group: [ParcelId]) -> Bool {
  qualifies(parcels, needs, group) and every part: Group {
    if part.size < group.size and is_within(part, group) { not qualifies(parcels, needs, part) }
  }
}

// The same parcels are in the list, in some order.
pub spec fn is_listed(group: [ParcelId], among: [Group]) -> Bool {
  any listed in among { listed.sorted() == group.sorted() }
}
