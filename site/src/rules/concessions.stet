// When nothing qualifies, finds the least that each need would have to give for something to.
import ../land/parcel { Parcel, ParcelId, Zone }
import ./groups { Group, NeededArea, NeededFeet, Needs, is_candidate, meets }
import ./pieces
import ./search
import ./shortfalls { Shortfall }

part proofs/concessions

pub type Concession =
  | area(NeededArea)
  | frontage(NeededFeet)
  | owners(Int)
  | zones(List<Zone>)
  | allow_all
  | allow_pieces

// The needs after a concession, in which just one has changed.
pub spec fn Concession.applied_to(self, needs: Needs) -> Needs {
  match self {
    :area(area) => Needs { ..needs, area }
    :frontage(frontage) => Needs { ..needs, frontage }
    :owners(max_owners) => Needs { ..needs, max_owners }
    :zones(added) => Needs {
      ..needs,
      zones: Zone.all.filter(zone => needs.zones.has(zone) or added.has(zone)),
    }
    :allow_all => Needs { ..needs, ruled_out: [] }
    :allow_pieces => Needs { ..needs, in_one_piece: false }
  }
}

pub spec fn Concession.lets_in(self, parcels: [Parcel], needs: Needs, group: [ParcelId]) -> Bool {
  opaque

  not meets(parcels, needs, group) and meets(parcels, @applied_to(needs), group)
}

pub spec fn Concession.gives_no_more_than(self, other: Concession) -> Bool {
  match (self, other) {
    (:area(ours), :area(theirs)) => ours >= theirs
    (:frontage(ours), :frontage(theirs)) => ours >= theirs
    (:owners(ours), :owners(theirs)) => ours <= theirs
    (:zones(ours), :zones(theirs)) => every zone in ours { theirs.has(zone) }
    (:allow_all, :allow_all) | (:allow_pieces, :allow_pieces) => true
    else => false
  }
}

// None is there twice, or beside another that gives up less.
spec fn are_all_least(offers: [Concession]) -> Bool {
  every i in 0..offers.size {
    every other in 0..offers.size {
      i == other or not offers[other].gives_no_more_than(offers[i])
    }
  }
}

// `candidates` are all the joined groups.
pub fn suggest(parcels: [Parcel], needs: Needs, candidates: [Group]) -> List<Concession> {
  claim every offer in result {
    any group in candidates { offer.lets_in(parcels, needs, group) }
  }

  // Whatever concession would let a group in, one is offered that gives up no more.
  claim every group in candidates {
    every other: Concession {
      if other.lets_in(parcels, needs, group) {
        any offer in result { offer.gives_no_more_than(other) }
      }
    }
  }

  claim are_all_least(result)

  each_least = candidates.flat_map(group => least_for(parcels, needs, group))

  proof giving_less_is_transitive()
  only_least(each_least)
}

// So nobody gives up more than they have to, or is told that no single change would do when one
// would.
pub proof fn no_group_is_overlooked(
  parcels: [Parcel],
  needs: Needs,
  group: Group,
  other: Concession,
) {
  require is_candidate(parcels, group) and other.lets_in(parcels, needs, group)
  claim if search.all_groups(parcels) returns candidates
      and suggest(parcels, needs, candidates) returns offers {
    any offer in offers { offer.gives_no_more_than(other) }
  }

  if search.all_groups(parcels) returns candidates {
    prove every listed in candidates {
      if listed.sorted() == group.sorted() { other.lets_in(parcels, needs, listed) }
    } by {
      // The group may be listed in another order, which matters neither before nor after.
      groups.order_is_ignored(parcels, needs, group, listed)
      groups.order_is_ignored(parcels, other.applied_to(needs), group, listed)
    }
  }
}

// Only a group that misses on just one need has any concessions.
fn least_for(parcels: [Parcel], needs: Needs, group: Group) -> List<Concession> {
  claim every least in result { least.lets_in(parcels, needs, group) }
  claim every other: Concession {
    if other.lets_in(parcels, needs, group) {
      any least in result { least.gives_no_more_than(other) }
    }
  } by {
    cases other
  }

  missed = shortfalls.of(parcels, needs, group)
  proof pieces.none_exceeds_the_totals(parcels, group)

  // A concession changes one need, so a group that it lets in has just that shortfall.
  prove every other: Concession {
    if other.lets_in(parcels, needs, group) {
      every shortfall in missed { other.answers(shortfall) }
    }
  } by {
    cases other
  }

  prove every other: Concession {
    if other.lets_in(parcels, needs, group) { missed.size == 1 and other.answers(missed[0]) }
  } by {
    prove missed.size >= 1
    prove if missed.size > 1 {
      missed[0].is_true_of(parcels, needs, group)
        and missed[1].is_true_of(parcels, needs, group)
        and other.answers(missed[0])
        and other.answers(missed[1])
    }
  }

  [only] = missed else return []
  prove only.is_true_of(parcels, needs, group)
  match only {
    :area(_) | :frontage(_) if needs.in_one_piece => settling_for_a_piece(parcels, needs, group)
    :area(missing) => [:area(needs.area - missing)]
    :frontage(missing) => [:frontage(needs.frontage - missing)]
    :owners => [:owners(groups.owners(parcels, group).size)]
    :zoning => [:zones(missing_zones(parcels, needs, group))]
    :ruled_out => [:allow_all]
    :no_piece(_, _) => settling_for_a_piece(parcels, needs, group) + [:allow_pieces]
  }
}

// The acres of each piece that has the frontage, and the frontage of each that has the acres.
fn settling_for_a_piece(parcels: [Parcel], needs: Needs, group: Group) -> List<Concession> {
  claim every offer in result {
    match offer {
      :area(area) => pieces.has_one_with(parcels, group, area, needs.frontage)
      :frontage(feet) => pieces.has_one_with(parcels, group, needs.area, feet)
      else => false
    }
  }

  claim every area: NeededArea {
    if pieces.has_one_with(parcels, group, area, needs.frontage) {
      any offer in result { offer.gives_no_more_than(:area(area)) }
    }
  }

  claim every feet: NeededFeet {
    if pieces.has_one_with(parcels, group, needs.area, feet) {
      any offer in result { offer.gives_no_more_than(:frontage(feet)) }
    }
  }

  all = pieces.of(parcels, group)
  var found = List<Concession>()
  for at, piece in all {
    invariant every done in all[..at] {
      (done.frontage < needs.frontage or found.has(:area(done.acres)))
        and (done.acres < needs.area or found.has(:frontage(done.frontage)))
    }

    if piece.frontage >= needs.frontage { found.push(:area(piece.acres)) }
    if piece.acres >= needs.area { found.push(:frontage(piece.frontage)) }
  }

  found
}

fn missing_zones(parcels: [Parcel], needs: Needs, group: Group) -> List<Zone> {
  Zone.all.filter(
    zone => not needs.zones.has(zone) and group.any(id => parcels[id].deed.zone == zone)
  )
}

// Drops each concession that gives up all that another does.
fn only_least(concessions: [Concession]) -> List<Concession> {
  claim every kept in result { concessions.has(kept) }
  claim every other in concessions {
    any kept in result { kept.gives_no_more_than(other) }
  }

  claim are_all_least(result)

  areas = concessions.filter_map(it => if it is :area(area) { area } else { none })
  frontages = concessions.filter_map(it => if it is :frontage(feet) { feet } else { none })
  owner_counts = concessions.filter_map(it => if it is :owners(count) { count } else { none })
  zone_lists = concessions.filter_map(it => if it is :zones(zones) { copy zones } else { none })

  var amounts = List<Concession>()
  if areas.max() is some(area) { amounts.push(:area(area)) }
  if frontages.max() is some(feet) { amounts.push(:frontage(feet)) }
  if owner_counts.min() is some(count) { amounts.push(:owners(count)) }
  zonings = fewest_zones(zone_lists).map(zones => Concession.zones(zones))
  prove are_all_least(amounts) and are_all_least(zonings)
  prove every other in concessions {
    if other is :zones(zones) {
      zone_lists.has(zones) and any offer in zonings { offer.gives_no_more_than(other) }
    }
  }

  allowings = [Concession.allow_all, :allow_pieces].filter(it => concessions.has(it))
  amounts + zonings + allowings
}

// Keeps the lists that don't include the whole of another.
fn fewest_zones(lists: [List<Zone>]) -> List<List<Zone>> {
  claim every kept in result { lists.has(kept) }
  claim every other in lists {
    any kept in result { includes(other, kept) }
  }

  claim every i in 0..result.size {
    every other in 0..result.size { i == other or not includes(result[i], result[other]) }
  }

  proof including_is_transitive()
  var fewest = List<List<Zone>>()
  for zones in lists {
    if fewest.any(kept => includes(zones, kept)) { continue }
    fewest.retain(kept => not includes(kept, zones))
    fewest.push(zones)
  }

  fewest
}

fn includes(whole: [Zone], part: [Zone]) -> Bool { part.all(zone => whole.has(zone)) }

pub fn Concession.apply(self, edit needs: Needs) {
  claim needs == @applied_to(old needs)

  match self {
    :area(area) => needs.area = area
    :frontage(feet) => needs.frontage = feet
    :owners(count) => needs.max_owners = count
    :zones(added) => needs.zones = Zone.all.filter(zone => needs.zones.has(zone) or added.has(zone))
    :allow_all => needs.ruled_out.clear()
    :allow_pieces => needs.in_one_piece = false
  }
}
