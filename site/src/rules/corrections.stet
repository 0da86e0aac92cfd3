// The planner's corrections to the owners on the assessor's roll.
import json { Json }
import unicode { name_key }
import ../land/parcel { Deed, Parcel, ParcelId }

// A letter and its accents are one character, and a name that can't be seen is blank.
pub type Name = Text
  where unicode.grapheme_count(it) <= 60
    and it.chars.any(letter => not letter.is_space() and not unicode.is_default_ignorable(letter))

// Spare spaces don't show on the page, so they'd make two owners who look like one.
pub fn name_from(typed: Str) -> Name? { Name.of(unicode.words(typed).join(" ")) }

// What's saved may have been written by hand, and name a parcel that isn't there.
pub type Corrections { buyers: Map<ParcelId, Name> = Map() }

pub Corrections is Json

pub fn Corrections.new() -> Corrections {
  claim result.buyers.is_empty()

  Corrections {}
}

// The town's parcels with their owners put right. The other rules are given these.
pub fn Corrections.applied_to(self, roll: [Parcel]) -> List<Parcel> {
  claim result.size == roll.size
  claim every id, listed in roll {
    result[id].deed.owner == (@buyers.get(id) else listed.deed.owner)
  }

  // Nothing changes but owners, and with no corrections nothing changes at all.
  claim every id, listed in roll {
    Parcel { ..result[id], deed: Deed { ..result[id].deed, owner: listed.deed.owner } } == listed
  }

  claim if @buyers.is_empty() { result == roll }

  List.filled_by(roll.size, id => match @buyers.get(id) {
    some(owner) => Parcel { ..roll[id], deed: Deed { ..roll[id].deed, owner } }
    none => roll[id]
  })
}

pub fn Corrections.restore(edit self, id: ParcelId) {
  claim not @buyers.has(id)
  claim every other: ParcelId { other == id or @buyers.get(other) == old @buyers.get(other) }

  _ = @buyers.swap_remove(id)
}

// Nobody would be counted twice for the way that their name was typed.
spec fn are_spelled_one_way(roll: [Parcel], buyers: Map<ParcelId, Name>) -> Bool {
  (every a in roll {
    every b in roll { spelled_alike(a.deed.owner, b.deed.owner) }
  })
    and every _, buyer in buyers {
      (every listed in roll { spelled_alike(buyer, listed.deed.owner) })
        and every _, other in buyers { spelled_alike(buyer, other) }
    }
}

spec fn spelled_alike(a: Str, b: Str) -> Bool { a == b or name_key(a) != name_key(b) }

// Owners are told apart by their names, so one who's known already keeps that spelling. The
// parcel's own correction goes first, so that its capitals can be mended.
pub fn Corrections.enter(edit self, roll: [Parcel], id: ParcelId, name: Name) {
  require id < roll.size
  claim name_key(@buyers.get(id) else roll[id].deed.owner) == name_key(name)
  claim @buyers.has(id) == (name_key(name) != name_key(roll[id].deed.owner))
  claim every other: ParcelId { other == id or @buyers.get(other) == old @buyers.get(other) }
  claim if are_spelled_one_way(roll, old @buyers) { are_spelled_one_way(roll, @buyers) }

  @restore(id)
  key = name_key(name)
  if key == name_key(roll[id].deed.owner) { return }
  known = roll.map(it => it.deed.owner) + @buyers.values()
  spelling = known.first_where(other => name_key(other) == key) else name
  prove every listed in roll { known.has(listed.deed.owner) }
  prove every _, buyer in @buyers { known.has(buyer) }
  prove if are_spelled_one_way(roll, old @buyers) { are_spelled_one_way(roll, @buyers) }
  prove if are_spelled_one_way(roll, @buyers) {
    every other in known { spelled_alike(spelling, other) }
  }

  @buyers[id] = spelling
}
