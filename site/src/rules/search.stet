// Finds every group that qualifies and has no smaller part that does.
import ../land/parcel { Parcel, ParcelId }
import ./groups {
  Group, Needs, is_candidate, is_joined, is_listed, is_minimal, is_within, max_parcels, qualifies,
}

part proofs/search

pub fn find_sites(parcels: [Parcel], needs: Needs) -> List<Group> {
  claim every site in result { is_minimal(parcels, needs, site) }

  // None is missed, and none is listed twice.
  claim every group: Group {
    if is_minimal(parcels, needs, group) {
      any site in result { site.sorted() == group.sorted() }
    }
  }

  claim are_distinct(result)

  allowed = allowed_parcels(parcels, needs)
  found = grow_until_met(parcels, needs, allowed, max_parcels)

  // Nothing on the way to a minimal group qualifies, so the growing doesn't stop short of it.
  prove every group: Group {
    if is_minimal(parcels, needs, group) {
      is_joined_from(parcels, allowed, group) and found.has(group)
    }
  }

  // Looking for smaller parts is the slow step, so the repeats go first.
  distinct = without_repeats(found)
  prove every site in distinct {
    every group: Group {
      if is_minimal(parcels, needs, group) and site.sorted() == group.sorted() {
        is_minimal(parcels, needs, site)
      }
    }
  } by {
    order_does_not_matter(parcels, needs, site)
  }

  sites = only_minimal(parcels, needs, distinct)
  prove every group: Group {
    if is_minimal(parcels, needs, group) {
      found.has(group)
        and (any site in distinct { site.sorted() == group.sorted() })
        and every site in distinct {
          if site.sorted() == group.sorted() { sites.has(site) }
        }
    }
  }

  sites
}

spec fn are_distinct(groups: [Group]) -> Bool {
  every i in 0..groups.size {
    every earlier in 0..i { groups[earlier].sorted() != groups[i].sorted() }
  }
}

fn allowed_parcels(parcels: [Parcel], needs: Needs) -> Set<ParcelId> {
  claim every id: ParcelId { result.has(id) == needs.allows(parcels, id) }

  var allowed = Set<ParcelId>()
  for next in 0..parcels.size {
    if needs.allows(parcels, next) { allowed.add(next) }
  }

  allowed
}

fn only_minimal(parcels: [Parcel], needs: Needs, groups: [Group]) -> List<Group> {
  proved require are_distinct(groups) and every group in groups { qualifies(parcels, needs, group) }
  claim are_distinct(result) and every site in result { is_minimal(parcels, needs, site) }
  claim every group in groups {
    if is_minimal(parcels, needs, group) { result.has(group) }
  }

  var sites = List<Group>()
  for at, group in groups {
    invariant every site in sites { groups[..at].has(site) }

    if not has_qualifying_part(parcels, needs, group) { sites.push(group) }
  }

  sites
}

pub fn has_qualifying_part(parcels: [Parcel], needs: Needs, group: [ParcelId]) -> Bool {
  require 1 <= group.size <= max_parcels
  claim result == any part: Group {
    part.size < group.size and is_within(part, group) and qualifies(parcels, needs, part)
  }

  not grow_until_met(parcels, needs, Set.of(group), group.size - 1).is_empty()
}

spec fn is_joined_from(parcels: [Parcel], pool: Set<ParcelId>, group: [ParcelId]) -> Bool {
  is_joined(parcels, group) and every id in group { pool.has(id) }
}

// Builds groups from the pool a parcel at a time, and stops adding to one as soon as it qualifies.
fn grow_until_met(
  parcels: [Parcel],
  needs: Needs,
  pool: Set<ParcelId>,
  max_size: Size,
) -> List<Group> {
  require max_size <= max_parcels
  claim every group in result {
    group.size <= max_size
      and is_joined_from(parcels, pool, group)
      and qualifies(parcels, needs, group)
  }

  claim every group: Group {
    if group.size <= max_size
        and is_joined_from(parcels, pool, group)
        and qualifies(parcels, needs, group) {
      any start in result { start.size <= group.size and start == group[..start.size] }
    }
  }

  var found = List<Group>(), growing: List<Group> = [[]]
  for size in 0..max_size {
    invariant every group in found {
      group.size <= size
        and is_joined_from(parcels, pool, group)
        and qualifies(parcels, needs, group)
    }

    invariant every group in growing { group.size == size and is_joined_from(parcels, pool, group) }
    invariant every group: Group {
      if is_joined_from(parcels, pool, group) and qualifies(parcels, needs, group) {
        (any start in found { start.size <= group.size and start == group[..start.size] })
          or (size < group.size and growing.has(group[..size]))
      }
    }

    grown = growing.flat_map(group => extensions(parcels, pool, group))
    prove every group: Group {
      if size < group.size and is_joined_from(parcels, pool, group) and growing.has(group[..size]) {
        is_joined_from(parcels, pool, group[..size + 1])
          and group[..size + 1][..size] == group[..size]
          and extensions(parcels, pool, group[..size]).has(group[..size + 1])
          and grown.has(group[..size + 1])
      }
    }

    // So whichever of them meets the needs qualifies.
    prove every group in grown {
      group.size == size + 1
        and is_joined_from(parcels, pool, group)
        and is_candidate(parcels, group)
    }

    found.append(grown.filter(group => needs.are_met_by(parcels, group)))
    growing = grown.filter(group => not needs.are_met_by(parcels, group))

    // So the start of a group that qualifies is either found, or still has parcels to add.
    prove every group: Group {
      if qualifies(parcels, needs, group) and size < group.size and grown.has(group[..size + 1]) {
        found.has(group[..size + 1]) or (size + 1 < group.size and growing.has(group[..size + 1]))
      }
    } by {
      prove if group.size == size + 1 { group[..size + 1] == group }
    }
  }

  found
}

// Every joined group of up to four parcels, whether or not it qualifies.
pub fn all_groups(parcels: [Parcel]) -> List<Group> {
  claim every group in result { is_candidate(parcels, group) }
  claim every group: Group {
    if is_candidate(parcels, group) { is_listed(group, result) }
  }

  pool = Set.of(List.filled_by(parcels.size, id => ParcelId(id)))
  var all = List<Group>(), growing: List<Group> = [[]]
  for size in 0..max_parcels {
    // Each round has every group of one size, though it has dropped the repeats.
    invariant are_all_of_size(parcels, size, growing)
    invariant every group: Group {
      if 1 <= group.size <= size and is_joined(parcels, group) { is_listed(group, all) }
    }

    growing = one_larger(parcels, pool, size, growing)
    all.extend(growing)
  }

  all
}

// They're the joined groups of that size, each in one of its orders.
spec fn are_all_of_size(parcels: [Parcel], size: Int, groups: [Group]) -> Bool {
  (every group in groups { group.size == size and is_joined(parcels, group) })
    and every group: Group {
      if group.size == size and is_joined(parcels, group) { is_listed(group, groups) }
    }
}

fn one_larger(parcels: [Parcel], pool: Set<ParcelId>, size: Size, groups: [Group]) -> List<Group> {
  proved require every id: ParcelId { pool.has(id) == (id < parcels.size) }
  proved require size < max_parcels and are_all_of_size(parcels, size, groups)
  claim are_all_of_size(parcels, size + 1, result)

  grown = groups.flat_map(group => extensions(parcels, pool, group))
  prove has_all_extensions(parcels, size, groups, grown)

  prove every longer: Group {
    if longer.size == size + 1 and is_joined(parcels, longer) { is_listed(longer, grown) }
  } by {
    prove every start in groups {
      if start.sorted() == longer[..size].sorted() { is_listed(longer, grown) }
    } by {
      any_order_extends(parcels, groups, grown, start, longer)
    }
  }

  without_repeats(grown)
}

// The same parcels, each adjoining one before it. It's none unless they're a group of up to four.
pub fn in_joining_order(parcels: [Parcel], group: Group) -> Group? {
  claim if result is some(order) {
    is_permutation(order, group) and is_candidate(parcels, order)
  }

  claim every order: Group {
    if is_permutation(order, group) and is_candidate(parcels, order) { result is not none }
  }

  if group.is_empty() or group.size > max_parcels { return none }
  orders = all_orders(parcels, Set.of(group), group.size)

  // Any order that would do uses just the pool's parcels, so it's among them.
  prove every order: Group {
    if is_permutation(order, group) and is_candidate(parcels, order) {
      order.size == group.size
        and is_joined_from(parcels, Set.of(group), order)
        and orders.has(order)
    }
  }

  orders.first_where(order => order.sorted() == group.sorted())
}

// Every order in which this many of the pool's parcels can be joined.
fn all_orders(parcels: [Parcel], pool: Set<ParcelId>, count: Size) -> List<Group> {
  require count <= max_parcels
  claim every order: Group {
    result.has(order) == (order.size == count and is_joined_from(parcels, pool, order))
  }

  decreases count

  if count == 0 { return [[]] }
  shorter = all_orders(parcels, pool, count - 1)
  grown = shorter.flat_map(start => extensions(parcels, pool, start))

  // Each order is one of the shorter ones, and a parcel more.
  prove every order: Group {
    if order.size == count
        and is_joined_from(parcels, pool, order)
        and shorter.has(order[..count - 1]) {
      grown.has(order)
    }
  }

  grown
}

// Each way of joining one more parcel of the pool to a group.
fn extensions(parcels: [Parcel], pool: Set<ParcelId>, group: [ParcelId]) -> List<Group> {
  proved require is_joined_from(parcels, pool, group)
  claim every longer in result {
    longer.size == group.size + 1 and is_joined_from(parcels, pool, longer)
  }

  claim every longer: Group {
    if longer.size == group.size + 1
        and longer[..group.size] == group
        and is_joined_from(parcels, pool, longer) {
      result.has(longer)
    }
  }

  nearby = if group.is_empty() { pool.keys() } else { group.flat_map(id => parcels[id].neighbors) }
  prove every longer: Group {
    if longer.size == group.size + 1
        and longer[..group.size] == group
        and is_joined_from(parcels, pool, longer) {
      nearby.has(longer[group.size])
        and not group.has(longer[group.size])
        and longer == group + [longer[group.size]]
    }
  }

  nearby
    .filter(id => id < parcels.size and pool.has(id) and not group.has(id))
    .map(id => group + [id])
}

// The same parcels can be joined in several orders. This keeps the first.
fn without_repeats(groups: [Group]) -> List<Group> {
  claim every kept in result { groups.has(kept) }
  claim every group in groups {
    any kept in result { kept.sorted() == group.sorted() }
  }

  claim are_distinct(result)

  var firsts = Map<Group, Group>()
  for group in groups {
    invariant every members, kept in firsts { members == kept.sorted() }

    _ = firsts.get_or_insert(group.sorted(), group)
  }

  firsts.values()
}
