// What the planner is looking at.
import ../land/parcel { ParcelId }
import ../rules/groups { Group }
import ../rules/clusters { overlaps }
import ../rules/locations { Location }
import ../rules/sites { Site }
import ./results

pub type Screen = map | parcels | finalists

pub var screen = Screen.map

// Only the parcels are kept, so a location stays open while a change of needs reshapes it.
var picked: Group = []

// The parcels of the row that the pointer is on.
pub var pointed: Group = []

// The parcel whose card is open.
pub var inspected: ParcelId? = none

// How many times a card has been asked for, since the map answers even if it's the same one again.
pub var inspections = 0

// A parcel that was picked from the table, which the map goes to even if it's in no site.
var visited: Group = []

pub live location_index = results.locations.find_where(it => overlaps(@picked, it.parcels))
pub live location: Location? = @location_index.map(index => results.locations[index])

pub live site: Site? =
  @location.map(it => it.sites.first_where(one => one.parcels == @picked) else it.best())

// The parcels that the map should frame. With none, it shows the whole town.
pub live subject = @location?.parcels else @visited

pub fn show(wanted: Screen) { @screen = wanted }

pub fn open(group: Group) {
  (@picked, @pointed, @visited, @inspected) = (group, [], [], none)
}

pub fn close() { open([]) }
pub fn point_at(group: Group) { @pointed = group }

pub fn inspect(id: ParcelId?) {
  @inspected = id
  if id is none { @visited = [] } else { @inspections += 1 }
}

pub fn go_back() {
  if @inspected is none { close() } else { inspect(none) }
}

// A parcel of another location opens the best site that uses it. Any other opens its card.
pub fn click_parcel(id: ParcelId) {
  is_here = @location?.parcels.has(id) else false
  match results.best_site_with(id) {
    some(best) if not is_here => open(best.parcels)
    else => inspect(id)
  }
}

pub fn visit_parcel(id: ParcelId) {
  open(results.best_site_with(id)?.parcels else [])
  (@screen, @visited) = (:map, [id])
  inspect(id)
}

// Without this, a location that had dropped out would spring open whenever it came back.
task forget_what_has_gone {
  restart on results.groups

  @picked = @site?.parcels else []
  @pointed = []
}
