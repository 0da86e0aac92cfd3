// The lemma that the gathering's proof uses.
part of locations

proof fn a_site_links_what_it_overlaps(touched: [Location], site: Group, all: [Group]) {
  require every location in touched {
    location.has_nothing_else() and overlaps(site, location.parcels)
  }

  require all.has(site) and every location in touched {
    every kept in location.sites { all.has(kept) }
  }

  require every kept in all {
    kept == site or any location in touched { location.sites.has(kept) }
  }

  claim are_linked(all)

  prove every side: Set<Group> {
    if is_clean_cut(all, side) {
      every kept in all { side.has(kept) == side.has(site) }
    }
  } by {
    // A clean cut leaves each location whole, and on the new site's side, since they overlap.
    prove every location in touched {
      every kept in location.sites { side.has(kept) == side.has(site) }
    } by {
      prove is_clean_cut(location.sites, side)
      prove any link in location.sites { overlaps(site, link) }
    }
  }
}
