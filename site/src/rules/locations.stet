// Makes a location of each cluster, and puts them and their sites in the order that's chosen.
import ../land/parcel { Parcel, ParcelId }
import ./clusters { Cluster }
import ./groups { Needs }
import ./sites { Measure, Site }

// Overlapping sites as the page shows them, with the best one first.
pub data Location { name: Text, parcels: List<ParcelId>, sites: List<Site> }
  where not sites.is_empty()

pub fn Location.best(self) -> Site { @sites[0] }

// It has just the cluster's parcels and sites.
pub spec fn Location.shows(self, parcels: [Parcel], needs: Needs, cluster: Cluster) -> Bool {
  opaque

  @parcels == cluster.parcels.sorted()
    and @sites.size == cluster.sites.size
    and (every group in cluster.sites {
      any site in @sites { site.describes(parcels, needs, group) }
    })
    and every site in @sites {
      any group in cluster.sites { site.describes(parcels, needs, group) }
    }
}

// It's given a name for each cluster, since the rules know no town's streets.
pub fn best_first(
  parcels: [Parcel],
  needs: Needs,
  clusters: [Cluster],
  names: [Text],
  measure: Measure,
) -> List<Location> {
  require names.size == clusters.size
  claim result.size == clusters.size
  claim every cluster in clusters {
    any location in result { location.shows(parcels, needs, cluster) }
  }

  claim every location in result {
    any cluster in clusters { location.shows(parcels, needs, cluster) }
  }

  claim every location in result { sites.are_in_order(location.sites, measure) }
  claim sites.are_in_order(result.map(location => location.sites[0]), measure)

  // So nobody who reads from the top passes over a better site, even one that's deep in a location.
  claim every i in 0..result.size {
    every earlier in 0..=i {
      every site in result[i].sites { result[earlier].sites[0].is_as_good(site, measure) }
    }
  }

  List
    .filled_by(clusters.size, i => location_of(parcels, needs, clusters[i], names[i], measure))
    .sorted_by(location => location.best().rank(measure))
}

fn location_of(
  parcels: [Parcel],
  needs: Needs,
  cluster: Cluster,
  name: Str,
  measure: Measure,
) -> Location {
  claim result.shows(parcels, needs, cluster) and sites.are_in_order(result.sites, measure)

  described = cluster.sites.map(group => sites.describe(parcels, needs, group))
  Location { name, parcels: cluster.parcels.sorted(), sites: sites.best_first(described, measure) }
}
