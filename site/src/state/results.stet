// What the search has found for the current needs.
import ../land/parcel { ParcelId }
import ../rules/locations { Location }
import ../rules/search
import ../rules/sites { Measure, Site }
import ../town/crossings
import ../town/town
import ./criteria

// A location as it's listed, with its best site first.
pub data Place { name: Text, parcels: List<ParcelId>, sites: List<Site> }

pub var order = Measure.buildings

pub live groups = search.find_sites(town.parcels, criteria.needs)
live gathered = locations.gather(@groups)

pub live places =
  @gathered.map(it => place_of(it, @order)).sorted_by(place => place.best().rank(@order))

pub fn set_order(measure: Measure) { @order = measure }

pub fn Place.best(self) -> Site { @sites[0] }

fn place_of(location: Location, measure: Measure) -> Place {
  Place {
    name: crossings.name_of(location.parcels),
    parcels: location.parcels.sorted(),
    sites: sites.best_first(
      location.sites.map(group => sites.describe(town.parcels, group)),
      measure,
    ),
  }
}
