// What the planner is asking for. It's saved in the browser.
import storage
import ../land/parcel { Acres, ParcelId, Zone }
import ../rules/concessions { Concession }
import ../rules/groups { NeededArea, NeededFeet, Needs }
import ../town/town

// Starting points, with made-up sizes that suit the made-up town.
pub table School | label: Str {
  elementary     | "Elementary"
  middle         | "Middle"
  high           | "High"
}

pub fn School.needs(self) -> Needs {
  match self {
    :elementary => Needs { area: 5, frontage: 400, zones: [:residential, :civic], max_owners: 2 }
    :middle => Needs { area: 8, frontage: 700, zones: [:residential, :civic, :farm], max_owners: 3 }
    :high => Needs { area: 14, frontage: 1200, zones: Zone.all, max_owners: 4 }
  }
}

live saved = storage.slot("needs", School.elementary.needs())

// What's saved may have been written by hand, and repeat a parcel or name one that isn't there.
// So this has each of the town's ruled-out parcels once, in rising order.
pub live needs = Needs {
  ..@saved.value,
  ruled_out: town.ids.filter(id => @saved.value.ruled_out.has(id)),
}

pub fn set_area(area: NeededArea) { @saved.change(it => it.area = area) }
pub fn set_frontage(feet: NeededFeet) { @saved.change(it => it.frontage = feet) }
pub fn set_max_owners(count: Int) { @saved.change(it => it.max_owners = count) }
pub fn set_in_one_piece(is_on: Bool) { @saved.change(it => it.in_one_piece = is_on) }

pub fn start_from(school: School) { @saved.change(it => it = school.applied_to(it)) }
pub fn is_set_for(school: School) -> Bool { @needs == school.applied_to(@needs) }

// A school has no say in which parcels are ruled out, or whether the land is in one piece.
fn School.applied_to(self, current: Needs) -> Needs {
  Needs { ..@needs(), ruled_out: copy current.ruled_out, in_one_piece: current.in_one_piece }
}

pub fn set_zone(zone: Zone, is_allowed: Bool) {
  @saved.change(it => {
    it.zones =
      Zone.all.filter(other => if other == zone { is_allowed } else { it.zones.has(other) })
  })
}

pub fn set_ruled_out(id: ParcelId, is_out: Bool) {
  @saved.change(it => {
    it.ruled_out.retain(other => other != id)
    if is_out { it.ruled_out.push(id) }
  })
}

// Returns the parcels that were ruled out, and now aren't.
pub fn concede(concession: Concession) -> List<ParcelId> {
  @saved.change(it => {
    before = copy it.ruled_out
    concession.apply(edit it)
    before.filter(id => not it.ruled_out.has(id))
  })
}

pub fn rule_out_again(ids: List<ParcelId>) {
  @saved.change(it => it.ruled_out = Set.of(ids + it.ruled_out).keys())
}
