// Puts the locations, and the sites in each, in the order that the planner has chosen.
import ../land/parcel { Parcel, ParcelId }
import ./groups { Needs }
import ./locations { Location }
import ./sites { Measure, Site }

// A location as it's listed, with its best site first.
pub data Place { parcels: List<ParcelId>, sites: List<Site> } where not sites.is_empty()

pub fn Place.best(self) -> Site { @sites[0] }

// It has just the location's parcels and sites.
pub spec fn Place.shows(self, parcels: [Parcel], needs: Needs, location: Location) -> Bool {
  opaque

  @parcels == location.parcels.sorted()
    and @sites.size == location.sites.size
    and (every group in location.sites {
      any site in @sites { site.describes(parcels, needs, group) }
    })
    and every site in @sites {
      any group in location.sites { site.describes(parcels, needs, group) }
    }
}

pub fn best_first(
  parcels: [Parcel],
  needs: Needs,
  locations: [Location],
  measure: Measure,
) -> List<Place> {
  claim result.size == locations.size
  claim every location in locations {
    any place in result { place.shows(parcels, needs, location) }
  }

  claim every place in result {
    any location in locations { place.shows(parcels, needs, location) }
  }

  claim every place in result { sites.are_in_order(place.sites, measure) }
  claim sites.are_in_order(result.map(place => place.sites[0]), measure)

  // So nobody who reads from the top passes over a better site, even one that's deep in a location.
  claim every i in 0..result.size {
    every earlier in 0..=i {
      every site in result[i].sites { result[earlier].sites[0].is_as_good(site, measure) }
    }
  }

  locations
    .map(location => place_of(parcels, needs, location, measure))
    .sorted_by(place => place.best().rank(measure))
}

fn place_of(parcels: [Parcel], needs: Needs, location: Location, measure: Measure) -> Place {
  claim result.shows(parcels, needs, location) and sites.are_in_order(result.sites, measure)

  described = location.sites.map(group => sites.describe(parcels, needs, group))
  Place { parcels: location.parcels.sorted(), sites: sites.best_first(described, measure) }
}
