// The lemmas that the search's proofs use.
part of search

// Whichever order of a minimal group is the one that's kept, it's minimal too.
proof fn order_does_not_matter(parcels: [Parcel], needs: Needs, site: Group) {
  require qualifies(parcels, needs, site)
  claim every group: Group {
    if is_minimal(parcels, needs, group) and site.sorted() == group.sorted() {
      is_minimal(parcels, needs, site)
    }
  }

  prove every group: Group {
    if site.sorted() == group.sorted() { site.size == group.size and is_within(site, group) }
  }
}

spec fn has_all_extensions(parcels: [Parcel], size: Size, groups: [Group], grown: [Group]) -> Bool {
  every longer: Group {
    if longer.size == size + 1 and is_joined(parcels, longer) and groups.has(longer[..size]) {
      grown.has(longer)
    }
  }
}

// A group's last parcel can be joined to the others, whichever of their orders was kept.
proof fn any_order_extends(
  parcels: [Parcel],
  groups: [Group],
  grown: [Group],
  start: Group,
  longer: Group,
) {
  require longer.size == start.size + 1
    and longer.size <= max_parcels
    and start.sorted() == longer[..start.size].sorted()
  require is_joined(parcels, start) and is_joined(parcels, longer)
  require groups.has(start) and has_all_extensions(parcels, start.size, groups, grown)
  claim is_listed(longer, grown)

  reordered = start + [longer[start.size]]
  prove is_permutation(start, longer[..start.size])
  prove is_joined(parcels, reordered)
  prove reordered[..start.size] == start
  prove grown.has(reordered)
  prove longer == longer[..start.size] + [longer[start.size]]
  prove is_permutation(reordered, longer)
  prove reordered.sorted() == longer.sorted()
}
