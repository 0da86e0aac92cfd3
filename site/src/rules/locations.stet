// Gathers overlapping sites, so that a dozen ways to use one block read as one place.
import ../land/parcel { ParcelId }
import ./groups { Group, is_within }

part proofs/locations

// Sites that overlap, directly or through one another, and all the parcels that they use.
pub data Location { sites: List<Group>, parcels: List<ParcelId> }

pub fn overlaps(a: [ParcelId], b: [ParcelId]) -> Bool {
  claim result == any id: ParcelId { a.has(id) and b.has(id) }

  a.any(id => b.has(id))
}

spec fn Location.covers_its_sites(self) -> Bool {
  every site in @sites { is_within(site, @parcels) }
}

spec fn Location.has_nothing_else(self) -> Bool {
  not @sites.is_empty() and are_linked(@sites) and every id in @parcels {
    any site in @sites { site.has(id) }
  }
}

// No site on this side shares a parcel with one on the other.
spec fn is_clean_cut(sites: [Group], side: Set<Group>) -> Bool {
  every a in sites {
    every b in sites {
      if overlaps(a, b) { side.has(a) == side.has(b) }
    }
  }
}

// They can't be divided in two without parting some that overlap. So a chain of overlaps leads from
// each of them to each other.
spec fn are_linked(sites: [Group]) -> Bool {
  opaque

  every side: Set<Group> {
    if is_clean_cut(sites, side) {
      every a in sites {
        every b in sites { side.has(a) == side.has(b) }
      }
    }
  }
}

spec fn are_apart(locations: [Location]) -> Bool {
  every a in locations {
    every b in locations { a == b or not overlaps(a.parcels, b.parcels) }
  }
}

spec fn site_count(locations: [Location]) -> Int { locations.sum(location => location.sites.size) }

pub fn gather(sites: [Group]) -> List<Location> {
  // No site is lost or added.
  claim every site in sites {
    any location in result { location.sites.has(site) }
  }

  claim every location in result {
    every site in location.sites { sites.has(site) }
  }

  claim site_count(result) == sites.size

  // Sites that share a parcel are never in different locations.
  claim every location in result { location.covers_its_sites() }
  claim are_apart(result)

  // A location has only sites that a chain of overlaps links, and only their parcels.
  claim every location in result { location.has_nothing_else() }

  var locations = List<Location>()
  for site in sites { locations = with_site(locations, site) }
  locations
}

// A new site joins all the locations that it overlaps into one.
fn with_site(locations: [Location], site: Group) -> List<Location> {
  proved require are_apart(locations)
    and every location in locations { location.covers_its_sites() }
  proved require every location in locations { location.has_nothing_else() }

  claim every location in result { location.has_nothing_else() }

  claim every location in result {
    every kept in location.sites {
      kept == site or any before in locations { before.sites.has(kept) }
    }
  }

  claim are_apart(result) and every location in result { location.covers_its_sites() }
  claim site_count(result) == site_count(locations) + 1
  claim any location in result { location.sites.has(site) }
  claim every before in locations {
    every kept in before.sites {
      any location in result { location.sites.has(kept) }
    }
  }

  touched = locations.filter(location => overlaps(site, location.parcels))
  others = locations.filter(location => not overlaps(site, location.parcels))
  merged = joined(touched, site)
  prove every location in touched { locations.has(location) and location.covers_its_sites() }
  prove merged.covers_its_sites()
  prove every other in others {
    every location in touched { not overlaps(other.parcels, location.parcels) }
  }

  prove every other in others {
    every id in other.parcels { not merged.parcels.has(id) }
  }

  prove are_apart(others)
  prove every id in merged.parcels {
    any kept in merged.sites { kept.has(id) }
  }

  proof a_site_links_what_it_overlaps(touched, site, merged.sites)
  others + [merged]
}

fn joined(locations: [Location], site: Group) -> Location {
  claim result.sites.size == site_count(locations) + 1
  claim result.sites.has(site) and is_within(site, result.parcels)
  claim every location in locations {
    is_within(location.parcels, result.parcels)
      and every kept in location.sites { result.sites.has(kept) }
  }

  claim every kept in result.sites {
    kept == site or any location in locations { location.sites.has(kept) }
  }

  claim every id in result.parcels {
    site.has(id) or any location in locations { location.parcels.has(id) }
  }

  known = locations.flat_map(location => location.parcels)
  Location {
    sites: locations.flat_map(location => location.sites) + [site],
    parcels: known + site.filter(id => not known.has(id)),
  }
}
