// What the search has found for the current needs.
import ../land/parcel { ParcelId }
import ../rules/clusters
import ../rules/groups { Group }
import ../rules/locations
import ../rules/search
import ../rules/sites { Measure, Site }
import ../town/crossings
import ./criteria
import ./ownership

pub var order = Measure.buildings

pub live groups = search.find_sites(ownership.parcels, criteria.needs)
live gathered = clusters.gather(@groups)
live names = @gathered.map(cluster => crossings.name_of(cluster.parcels))

pub live locations =
  locations.best_first(ownership.parcels, criteria.needs, @gathered, @names, @order)

pub fn set_order(measure: Measure) { @order = measure }

// A site goes by its location's name. Any other group has no location, and goes by its own corner.
pub fn name_of(group: Group) -> Text {
  for location in @locations {
    if location.sites.any(site => site.parcels == group) { return location.name }
  }

  crossings.name_of(group)
}

pub fn best_site_with(id: ParcelId) -> Site? {
  location = try @locations.first_where(it => it.parcels.has(id))
  location.sites.first_where(site => site.parcels.has(id))
}

// What the search made of one parcel.
pub type Standing = alone | in_groups(Int) | in_no_site | wrong_zone | ruled_out

pub fn standing_of(id: ParcelId) -> Standing {
  if criteria.needs.ruled_out.has(id) { return :ruled_out }
  if not criteria.needs.allows(ownership.parcels, id) { return :wrong_zone }
  match @groups.filter(group => group.has(id)) {
    [] => :in_no_site
    [[_]] => :alone
    found => :in_groups(found.size)
  }
}
