// Finds every group that qualifies and has no smaller part that does.
import ../land/parcel { Parcel, ParcelId }
import ./groups { Group, Needs, is_joined, is_minimal, is_within, max_parcels, qualifies }

pub fn find_sites(parcels: [Parcel], needs: Needs) -> List<Group> {
  claim every site in result { is_minimal(parcels, needs, site) }

  // None is missed, and none is listed twice.
  claim every group: Group {
    if is_minimal(parcels, needs, group) {
      any site in result { site.sorted() == group.sorted() }
    }
  }

  claim are_distinct(result)

  allowed = allowed_parcels(parcels, needs)
  found = grow_until_met(parcels, needs, allowed, max_parcels)

  // Nothing on the way to a minimal group qualifies, so the growing doesn't stop short of it.
  prove every group: Group {
    if is_minimal(parcels, needs, group) {
      is_joined_from(parcels, allowed, group) and found.has(group)
    }
  }

  // Looking for smaller parts is the slow step, so the repeats go first.
  distinct = without_repeats(found)
  prove every site in distinct {
    every group: Group {
      if is_minimal(parcels, needs, group) and site.sorted() == group.sorted() {
        is_minimal(parcels, needs, site)
      }
    }
  } by {
    order_does_not_matter(parcels, needs, site)
  }

  sites = only_minimal(parcels, needs, distinct)
  prove every group: Group {
    if is_minimal(parcels, needs, group) {
      found.has(group)
        and (any site in distinct { site.sorted() == group.sorted() })
        and every site in distinct {
          if site.sorted() == group.sorted() { sites.has(site) }
        }
    }
  }

  sites
}

// Whichever order of a minimal group is the one that's kept, it's minimal too.
proof fn order_does_not_matter(parcels: [Parcel], needs: Needs, site: Group) {
  require qualifies(parcels, needs, site)
  claim every group: Group {
    if is_minimal(parcels, needs, group) and site.sorted() == group.sorted() {
      is_minimal(parcels, needs, site)
    }
  }

  prove every group: Group {
    if site.sorted() == group.sorted() { site.size == group.size and is_within(site, group) }
  }
}

spec fn are_distinct(groups: [Group]) -> Bool {
  every i in 0..groups.size {
    every earlier in 0..i { groups[earlier].sorted() != groups[i].sorted() }
  }
}

fn allowed_parcels(parcels: [Parcel], needs: Needs) -> Set<ParcelId> {
  claim every id: ParcelId { result.has(id) == needs.allows(parcels, id) }

  var allowed = Set<ParcelId>()
  for next in 0..parcels.size {
    if needs.allows(parcels, next) { allowed.add(next) }
  }

  allowed
}

fn only_minimal(parcels: [Parcel], needs: Needs, groups: [Group]) -> List<Group> {
  proved require are_distinct(groups) and every group in groups { qualifies(parcels, needs, group) }
  claim are_distinct(result) and every site in result { is_minimal(parcels, needs, site) }
  claim every group in groups {
    if is_minimal(parcels, needs, group) { result.has(group) }
  }

  var sites = List<Group>()
  for at, group in groups {
    invariant every site in sites { groups[..at].has(site) }

    if not has_qualifying_part(parcels, needs, group) { sites.push(group) }
  }

  sites
}

fn has_qualifying_part(parcels: [Parcel], needs: Needs, group: [ParcelId]) -> Bool {
  require 1 <= group.size <= max_parcels
  claim result == any part: Group {
    part.size < group.size and is_within(part, group) and qualifies(parcels, needs, part)
  }

  not grow_until_met(parcels, needs, Set.of(group), group.size - 1).is_empty()
}

spec fn is_joined_from(parcels: [Parcel], pool: Set<ParcelId>, group: [ParcelId]) -> Bool {
  is_joined(parcels, group) and every id in group { pool.has(id) }
}

// Builds groups from the pool a parcel at a time, and stops adding to one as soon as it qualifies.
fn grow_until_met(
  parcels: [Parcel],
  needs: Needs,
  pool: Set<ParcelId>,
  max_size: Size,
) -> List<Group> {
  require max_size <= max_parcels
  claim every group in result {
    group.size <= max_size
      and is_joined_from(parcels, pool, group)
      and qualifies(parcels, needs, group)
  }

  claim every group: Group {
    if group.size <= max_size
        and is_joined_from(parcels, pool, group)
        and qualifies(parcels, needs, group) {
      any start in result { start.size <= group.size and start == group[..start.size] }
    }
  }

  var found = List<Group>(), growing: List<Group> = [[]]
  for size in 0..max_size {
    invariant every group in found {
      group.size <= size
        and is_joined_from(parcels, pool, group)
        and qualifies(parcels, needs, group)
    }

    invariant every group in growing { group.size == size and is_joined_from(parcels, pool, group) }
    invariant every group: Group {
      if is_joined_from(parcels, pool, group) and qualifies(parcels, needs, group) {
        (any start in found { start.size <= group.size and start == group[..start.size] })
          or (size < group.size and growing.has(group[..size]))
      }
    }

    grown = growing.flat_map(group => extensions(parcels, pool, group))
    prove every group: Group {
      if size < group.size and is_joined_from(parcels, pool, group) and growing.has(group[..size]) {
        is_joined_from(parcels, pool, group[..size + 1])
          and group[..size + 1][..size] == group[..size]
          and extensions(parcels, pool, group[..size]).has(group[..size + 1])
          and grown.has(group[..size + 1])
      }
    }

    found.append(grown.filter(group => needs.are_met_by(parcels, group)))
    growing = grown.filter(group => not needs.are_met_by(parcels, group))
  }

  found
}

// Every joined group of up to four parcels, whether or not it qualifies.
pub fn all_groups(parcels: [Parcel]) -> List<Group> {
  pool = Set.of(List.filled_by(parcels.size, id => ParcelId(id)))
  var all = List<Group>(), growing: List<Group> = [[]]
  for _ in 0..max_parcels {
    invariant every group in growing { is_joined_from(parcels, pool, group) }

    growing = without_repeats(growing.flat_map(group => extensions(parcels, pool, group)))
    all.extend(growing)
  }

  all
}

// Each way of joining one more parcel of the pool to a group.
fn extensions(parcels: [Parcel], pool: Set<ParcelId>, group: [ParcelId]) -> List<Group> {
  proved require is_joined_from(parcels, pool, group)
  claim every longer in result {
    longer.size == group.size + 1 and is_joined_from(parcels, pool, longer)
  }

  claim every longer: Group {
    if longer.size == group.size + 1
        and longer[..group.size] == group
        and is_joined_from(parcels, pool, longer) {
      result.has(longer)
    }
  }

  nearby = if group.is_empty() { pool.keys() } else { group.flat_map(id => parcels[id].neighbors) }
  prove every longer: Group {
    if longer.size == group.size + 1
        and longer[..group.size] == group
        and is_joined_from(parcels, pool, longer) {
      nearby.has(longer[group.size])
        and not group.has(longer[group.size])
        and longer == group + [longer[group.size]]
    }
  }

  nearby
    .filter(id => id < parcels.size and pool.has(id) and not group.has(id))
    .map(id => group + [id])
}

// The same parcels can be joined in several orders. This keeps the first.
fn without_repeats(groups: [Group]) -> List<Group> {
  claim every kept in result { groups.has(kept) }
  claim every group in groups {
    any kept in result { kept.sorted() == group.sorted() }
  }

  claim are_distinct(result)

  var firsts = Map<Group, Group>()
  for group in groups {
    invariant every members, kept in firsts { members == kept.sorted() }

    _ = firsts.get_or_insert(group.sorted(), group)
  }

  firsts.values()
}
