// The planner's corrections to the owners on the assessor's roll.
import json { Json }
import unicode { name_key }
import ../land/parcel { Deed, Parcel, ParcelId }

// A letter and its accents are one character, and a name that can't be seen is blank.
pub type Name = Text
  where unicode.grapheme_count(it) <= 60
    and it.chars.any(letter => not letter.is_space() and not unicode.is_default_ignorable(letter))

// Spare spaces don't show on the page, so they'd make two owners who look like one.
pub fn name_from(typed: Str) -> Name? { Name.of(unicode.words(typed).join(" ")) }

// What's saved may have been written by hand, and name a parcel that isn't there.
pub type Corrections { buyers: Map<ParcelId, Name> = Map() }

pub Corrections is Json

pub fn Corrections.new() -> Corrections { Corrections {} }

// The town's parcels with their owners put right. The other rules are given these.
pub fn Corrections.applied_to(self, roll: [Parcel]) -> List<Parcel> {
  List.filled_by(roll.size, id => match @buyers.get(id) {
    some(owner) => Parcel { ..roll[id], deed: Deed { ..roll[id].deed, owner } }
    none => roll[id]
  })
}

pub fn Corrections.restore(edit self, id: ParcelId) { _ = @buyers.swap_remove(id) }

// Owners are told apart by their names, so one who's known already keeps that spelling. The
// parcel's own correction goes first, so that its capitals can be mended.
pub fn Corrections.enter(edit self, roll: [Parcel], id: ParcelId, name: Name) {
  @restore(id)
  key = name_key(name)
  if key == name_key(roll[id].deed.owner) { return }
  known = roll.map(it => it.deed.owner) + @buyers.values()
  @buyers[id] = known.first_where(other => name_key(other) == key) else name
}
