// What the search has found for the current needs.
import ../land/parcel { ParcelId }
import ../rules/locations { Location }
import ../rules/search
import ../rules/sites { Measure, Site }
import ../town/crossings
import ../town/town
import ./criteria

// A location as it's listed, with its best site first.
pub data Place { name: Text, parcels: List<ParcelId>, sites: List<Site> }

pub var order = Measure.buildings

pub live groups = search.find_sites(town.parcels, criteria.needs)
live gathered = locations.gather(@groups)

pub live places =
  @gathered.map(it => place_of(it, @order)).sorted_by(place => place.best().rank(@order))

pub fn set_order(measure: Measure) { @order = measure }

pub fn Place.best(self) -> Site { @sites[0] }

pub fn best_site_with(id: ParcelId) -> Site? {
  place = try @places.first_where(it => it.parcels.has(id))
  place.sites.first_where(site => site.parcels.has(id))
}

fn place_of(location: Location, measure: Measure) -> Place {
  Place {
    name: crossings.name_of(location.parcels),
    parcels: location.parcels.sorted(),
    sites: sites.best_first(
      location.sites.map(group => sites.describe(town.parcels, group)),
      measure,
    ),
  }
}

// What the search made of one parcel.
pub type Standing = alone | in_groups(Int) | in_no_site | wrong_zone | ruled_out

pub fn standing_of(id: ParcelId) -> Standing {
  if criteria.needs.ruled_out.has(id) { return :ruled_out }
  if not criteria.needs.allows(town.parcels, id) { return :wrong_zone }
  match @groups.filter(group => group.has(id)) {
    [] => :in_no_site
    [[_]] => :alone
    found => :in_groups(found.size)
  }
}

pub fn Standing.label(self) -> Text {
  match self {
    :alone => "A site by itself"
    :in_groups(count) => "Part of {count.with_noun("site", "sites")}"
    :in_no_site => "Not part of any site"
    :wrong_zone => "Its zoning isn't allowed"
    :ruled_out => "Ruled out"
  }
}
