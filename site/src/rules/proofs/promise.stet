// Why the groups that the search can join a parcel at a time are just those that are connected.
part of promise

// This is what `measure` claims.
spec fn are_neighbors_as_drawn(plots: [Plot], parcels: [Parcel]) -> Bool {
  every a: ParcelId {
    every b: ParcelId {
      adjoins(parcels, a, b) == share_an_edge(plots, a, b)
        and adjoins(parcels, a, b) == adjoins(parcels, b, a)
    }
  }
}

// And this is what `find_sites` claims.
spec fn are_the_minimal_groups(parcels: [Parcel], needs: Needs, sites: [Group]) -> Bool {
  opaque

  (every site in sites { is_minimal(parcels, needs, site) }) and every group: Group {
    if is_minimal(parcels, needs, group) { is_listed(group, sites) }
  }
}

proof fn a_joined_group_suits(
  plots: [Plot],
  parcels: [Parcel],
  needs: Needs,
  joined: Group,
  group: Group,
) {
  require are_neighbors_as_drawn(plots, parcels)
  require qualifies(parcels, needs, joined) and is_permutation(joined, group)
  claim suits(plots, parcels, needs, group)

  groups.order_is_ignored(parcels, needs, joined, group)
  prove is_connected(plots, joined)
  prove is_connected(plots, group)
}

// Until `start` has the whole group, an edge leads from it to one more parcel.
proof fn joining_can_go_on(plots: [Plot], parcels: [Parcel], group: Group, start: Group) {
  require are_neighbors_as_drawn(plots, parcels) and is_connected(plots, group)
  require group.all_distinct(id => id) and 1 <= start.size <= group.size <= 4
  require is_joined(parcels, start) and is_within(start, group)
  claim any joined: Group { is_joined(parcels, joined) and is_permutation(joined, group) }
  decreases group.size - start.size

  if start.size == group.size {
    same_parcels(start, group)
  } else {
    if is_within(group, start) { pigeonhole(group, id => id, start) }

    prove every next in group {
      if not start.has(next) and any id in start { adjoins(parcels, id, next) } {
        any joined: Group { is_joined(parcels, joined) and is_permutation(joined, group) }
      }
    } by {
      joining_can_go_on(plots, parcels, group, start + [next])
    }
  }
}

proof fn same_parcels(a: Group, b: Group) {
  require a.size == b.size <= 4
    and a.all_distinct(id => id)
    and b.all_distinct(id => id)
    and is_within(a, b)
  claim is_permutation(a, b)

  pigeonhole(a, id => id, b)
  same_members_sorted(a.sorted(), b.sorted(), (x, y) => x < y)
}

proof fn a_suitable_group_can_be_joined(
  plots: [Plot],
  parcels: [Parcel],
  needs: Needs,
  group: Group,
) {
  require are_neighbors_as_drawn(plots, parcels) and suits(plots, parcels, needs, group)
  claim any joined: Group {
    qualifies(parcels, needs, joined) and is_permutation(joined, group)
  }

  joining_can_go_on(plots, parcels, group, [group[0]])
  prove every joined: Group {
    if is_permutation(joined, group) { meets(parcels, needs, joined) }
  } by {
    groups.order_is_ignored(parcels, needs, joined, group)
  }
}

proof fn a_minimal_group_is_a_site(
  plots: [Plot],
  parcels: [Parcel],
  needs: Needs,
  joined: Group,
  group: Group,
) {
  require are_neighbors_as_drawn(plots, parcels)
  require is_minimal(parcels, needs, joined) and is_permutation(joined, group)
  claim is_site(plots, parcels, needs, group)

  a_joined_group_suits(plots, parcels, needs, joined, group)
  prove every part: Group {
    if part.size < group.size and is_within(part, group) { not suits(plots, parcels, needs, part) }
  } by {
    if suits(plots, parcels, needs, part) {
      a_suitable_group_can_be_joined(plots, parcels, needs, part)
    }

    prove every other: Group {
      if is_permutation(other, part) { other.size < joined.size and is_within(other, joined) }
    }
  }
}

proof fn a_site_is_listed(
  plots: [Plot],
  parcels: [Parcel],
  needs: Needs,
  sites: [Group],
  group: Group,
) {
  require are_neighbors_as_drawn(plots, parcels) and are_the_minimal_groups(parcels, needs, sites)
  require is_site(plots, parcels, needs, group)
  claim is_listed(group, sites)

  a_suitable_group_can_be_joined(plots, parcels, needs, group)
  prove every part: Group {
    if qualifies(parcels, needs, part) { suits(plots, parcels, needs, part) }
  } by {
    a_joined_group_suits(plots, parcels, needs, part, part)
  }

  prove every joined: Group {
    if qualifies(parcels, needs, joined) and is_permutation(joined, group) {
      is_minimal(parcels, needs, joined) and joined.sorted() == group.sorted()
    }
  } by {
    prove joined.size == group.size and is_within(joined, group)

    prove every part: Group {
      if part.size < joined.size and is_within(part, joined) { not qualifies(parcels, needs, part) }
    }
  }
}

proof fn some_part_is_listed(
  plots: [Plot],
  parcels: [Parcel],
  needs: Needs,
  sites: [Group],
  group: Group,
) {
  require are_neighbors_as_drawn(plots, parcels) and are_the_minimal_groups(parcels, needs, sites)
  require suits(plots, parcels, needs, group)
  claim any site in sites { is_within(site, group) }
  decreases group.size

  if is_site(plots, parcels, needs, group) {
    a_site_is_listed(plots, parcels, needs, sites, group)
  } else {
    prove every part: Group {
      if part.size < group.size and is_within(part, group) and suits(plots, parcels, needs, part) {
        any site in sites { is_within(site, group) }
      }
    } by {
      some_part_is_listed(plots, parcels, needs, sites, part)
    }
  }
}
