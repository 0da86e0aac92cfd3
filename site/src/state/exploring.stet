// What the planner is looking at.
import ../rules/groups { Group }
import ../rules/locations { overlaps }
import ../rules/sites { Site }
import ./results { Place }

// Only the parcels are kept, so a location stays open while a change of needs reshapes it.
var picked: Group = []

// The parcels of the row that the pointer is on.
pub var pointed: Group = []

pub live place_index = results.places.find_where(it => overlaps(@picked, it.parcels))
pub live place: Place? = @place_index.map(index => results.places[index])

pub live site: Site? =
  @place.map(it => it.sites.first_where(one => one.parcels == @picked) else it.best())

pub fn open(group: Group) { (@picked, @pointed) = (group, []) }
pub fn close() { open([]) }
pub fn point_at(group: Group) { @pointed = group }

// Without this, a location that had dropped out would spring open whenever it came back.
task forget_what_has_gone {
  restart on results.groups

  open(@site?.parcels else [])
}
