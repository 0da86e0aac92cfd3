// Finds which sites overlap, so that a dozen ways to use one block can be listed as one location.
import ../land/parcel { ParcelId }
import ./groups { Group, is_within }

part proofs/clusters

// Sites that overlap, directly or through one another, and all the parcels that they use. It's only
// a step on the way to a Location, and has no name, figures or order.
pub data Cluster { sites: List<Group>, parcels: List<ParcelId> }

pub fn overlaps(a: [ParcelId], b: [ParcelId]) -> Bool {
  claim result == any id: ParcelId { a.has(id) and b.has(id) }

  a.any(id => b.has(id))
}

spec fn Cluster.covers_its_sites(self) -> Bool {
  every site in @sites { is_within(site, @parcels) }
}

spec fn Cluster.has_nothing_else(self) -> Bool {
  not @sites.is_empty() and are_linked(@sites) and every id in @parcels {
    any site in @sites { site.has(id) }
  }
}

// No site on this side shares a parcel with one on the other.
spec fn is_clean_cut(sites: [Group], side: Set<Group>) -> Bool {
  every a in sites {
    every b in sites {
      if overlaps(a, b) { side.has(a) == side.has(b) }
    }
  }
}

// They can't be divided in two without parting some that overlap. So a chain of overlaps leads from
// each of them to each other.
spec fn are_linked(sites: [Group]) -> Bool {
  opaque

  every side: Set<Group> {
    if is_clean_cut(sites, side) {
      every a in sites {
        every b in sites { side.has(a) == side.has(b) }
      }
    }
  }
}

spec fn are_apart(clusters: [Cluster]) -> Bool {
  every a in clusters {
    every b in clusters { a == b or not overlaps(a.parcels, b.parcels) }
  }
}

spec fn site_count(clusters: [Cluster]) -> Int { clusters.sum(cluster => cluster.sites.size) }

pub fn gather(sites: [Group]) -> List<Cluster> {
  // No site is lost or added.
  claim every site in sites {
    any cluster in result { cluster.sites.has(site) }
  }

  claim every cluster in result {
    every site in cluster.sites { sites.has(site) }
  }

  claim site_count(result) == sites.size

  // Sites that share a parcel are never in different clusters.
  claim every cluster in result { cluster.covers_its_sites() }
  claim are_apart(result)

  // A cluster has only sites that a chain of overlaps links, and only their parcels.
  claim every cluster in result { cluster.has_nothing_else() }

  var clusters = List<Cluster>()
  for site in sites { clusters = with_site(clusters, site) }
  clusters
}

// A new site joins all the clusters that it overlaps into one.
fn with_site(clusters: [Cluster], site: Group) -> List<Cluster> {
  proved require are_apart(clusters) and every cluster in clusters { cluster.covers_its_sites() }
  proved require every cluster in clusters { cluster.has_nothing_else() }

  claim every cluster in result { cluster.has_nothing_else() }

  claim every cluster in result {
    every kept in cluster.sites {
      kept == site or any before in clusters { before.sites.has(kept) }
    }
  }

  claim are_apart(result) and every cluster in result { cluster.covers_its_sites() }
  claim site_count(result) == site_count(clusters) + 1
  claim any cluster in result { cluster.sites.has(site) }
  claim every before in clusters {
    every kept in before.sites {
      any cluster in result { cluster.sites.has(kept) }
    }
  }

  touched = clusters.filter(cluster => overlaps(site, cluster.parcels))
  others = clusters.filter(cluster => not overlaps(site, cluster.parcels))
  merged = joined(touched, site)
  prove every cluster in touched { clusters.has(cluster) and cluster.covers_its_sites() }
  prove merged.covers_its_sites()
  prove every other in others {
    every cluster in touched { not overlaps(other.parcels, cluster.parcels) }
  }

  prove every other in others {
    every id in other.parcels { not merged.parcels.has(id) }
  }

  prove are_apart(others)
  prove every id in merged.parcels {
    any kept in merged.sites { kept.has(id) }
  }

  proof a_site_links_what_it_overlaps(touched, site, merged.sites)
  others + [merged]
}

fn joined(clusters: [Cluster], site: Group) -> Cluster {
  claim result.sites.size == site_count(clusters) + 1
  claim result.sites.has(site) and is_within(site, result.parcels)
  claim every cluster in clusters {
    is_within(cluster.parcels, result.parcels)
      and every kept in cluster.sites { result.sites.has(kept) }
  }

  claim every kept in result.sites {
    kept == site or any cluster in clusters { cluster.sites.has(kept) }
  }

  claim every id in result.parcels {
    site.has(id) or any cluster in clusters { cluster.parcels.has(id) }
  }

  known = clusters.flat_map(cluster => cluster.parcels)
  Cluster {
    sites: clusters.flat_map(cluster => cluster.sites) + [site],
    parcels: known + site.filter(id => not known.has(id)),
  }
}
