// Gathers overlapping sites, so that a dozen ways to use one block read as one place.
import ../land/parcel { ParcelId }
import ./groups { Group, is_within }

// Sites that overlap, directly or through one another, and all the parcels that they use.
pub data Location { sites: List<Group>, parcels: List<ParcelId> }

pub fn overlaps(a: [ParcelId], b: [ParcelId]) -> Bool { a.any(id => b.has(id)) }

spec fn Location.covers_its_sites(self) -> Bool {
  every site in @sites { is_within(site, @parcels) }
}

spec fn are_apart(locations: [Location]) -> Bool {
  every a in locations {
    every b in locations { a == b or not overlaps(a.parcels, b.parcels) }
  }
}

spec fn site_count(locations: [Location]) -> Int { locations.sum(location => location.sites.size) }

pub fn gather(sites: [Group]) -> List<Location> {
  // No site is lost or added.
  claim every site in sites {
    any location in result { location.sites.has(site) }
  }

  claim site_count(result) == sites.size

  // Sites that share a parcel are never in different locations.
  claim every location in result { location.covers_its_sites() }
  claim are_apart(result)

  var locations = List<Location>()
  for site in sites { locations = with_site(locations, site) }
  locations
}

// A new site joins all the locations that it overlaps into one.
fn with_site(locations: [Location], site: Group) -> List<Location> {
  proved require are_apart(locations)
    and every location in locations { location.covers_its_sites() }
  claim are_apart(result) and every location in result { location.covers_its_sites() }
  claim site_count(result) == site_count(locations) + 1
  claim any location in result { location.sites.has(site) }
  claim every before in locations {
    every kept in before.sites {
      any location in result { location.sites.has(kept) }
    }
  }

  touched = locations.filter(location => overlaps(site, location.parcels))
  others = locations.filter(location => not overlaps(site, location.parcels))
  merged = joined(touched, site)
  prove every location in touched { locations.has(location) and location.covers_its_sites() }
  prove merged.covers_its_sites()
  prove every other in others {
    every location in touched { not overlaps(other.parcels, location.parcels) }
  }

  prove every other in others {
    every id in other.parcels { not merged.parcels.has(id) }
  }

  prove are_apart(others)
  others + [merged]
}

fn joined(locations: [Location], site: Group) -> Location {
  claim result.sites.size == site_count(locations) + 1
  claim result.sites.has(site) and is_within(site, result.parcels)
  claim every location in locations {
    is_within(location.parcels, result.parcels)
      and every kept in location.sites { result.sites.has(kept) }
  }

  claim every kept in result.sites {
    kept == site or any location in locations { location.sites.has(kept) }
  }

  claim every id in result.parcels {
    site.has(id) or any location in locations { location.parcels.has(id) }
  }

  known = locations.flat_map(location => location.parcels)
  Location {
    sites: locations.flat_map(location => location.sites) + [site],
    parcels: known + site.filter(id => not known.has(id)),
  }
}
