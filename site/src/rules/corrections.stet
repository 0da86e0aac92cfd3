// The planner's corrections to the owners on the assessor's roll.
import ../land/parcel { Deed, Parcel, ParcelId }
import ./owner_names { Name, key_of, name_from }

pub type Corrections { pub readonly buyers: Map<ParcelId, Name> = Map() }

pub fn Corrections.new() -> Corrections {
  claim result.buyers.is_empty()

  Corrections {}
}

// The town's parcels with their owners put right. The other rules are given these.
pub fn Corrections.applied_to(self, roll: [Parcel]) -> List<Parcel> {
  claim result.size == roll.size
  claim every id, listed in roll {
    result[id].deed.owner == (@buyers.get(id) else listed.deed.owner)
  }

  // Nothing changes but owners, and with no corrections nothing changes at all.
  claim every id, listed in roll {
    Parcel { ..result[id], deed: Deed { ..result[id].deed, owner: listed.deed.owner } } == listed
  }

  claim if @buyers.is_empty() { result == roll }

  // The other rules compare owners by their spelling, and that counts nobody twice.
  claim if are_spelled_one_way(roll, @buyers) {
    every a in result {
      every b in result { spelled_alike(a.deed.owner, b.deed.owner) }
    }
  }

  List.filled_by(roll.size, id => match @buyers.get(id) {
    some(owner) => Parcel { ..roll[id], deed: Deed { ..roll[id].deed, owner } }
    none => roll[id]
  })
}

pub fn Corrections.restore(edit self, id: ParcelId) {
  claim not @buyers.has(id)
  claim every other: ParcelId { other == id or @buyers.get(other) == old @buyers.get(other) }

  _ = @buyers.swap_remove(id)
}

// Owners are told apart by their names, so one who's known already keeps that spelling. Any
// correction that this parcel had is dropped beforehand, so its old spelling can be mended.
pub fn Corrections.enter(edit self, roll: [Parcel], id: ParcelId, name: Name) {
  require id < roll.size
  claim key_of(@buyers.get(id) else roll[id].deed.owner) == key_of(name)
  claim @buyers.has(id) == (key_of(name) != key_of(roll[id].deed.owner))
  claim every other: ParcelId { other == id or @buyers.get(other) == old @buyers.get(other) }
  claim if are_spelled_one_way(roll, old @buyers) { are_spelled_one_way(roll, @buyers) }

  @restore(id)
  key = key_of(name)
  if key == key_of(roll[id].deed.owner) { return }
  known = roll.map(it => it.deed.owner) + @buyers.values()
  spelling = known.first_where(other => key_of(other) == key) else name
  prove every listed in roll { known.has(listed.deed.owner) }
  prove every _, buyer in @buyers { known.has(buyer) }
  prove if are_spelled_one_way(roll, old @buyers) { are_spelled_one_way(roll, @buyers) }
  prove if are_spelled_one_way(roll, @buyers) {
    every other in known { spelled_alike(spelling, other) }
  }

  @buyers[id] = spelling
}

// What's saved may have been written by hand or by an earlier page. So it may spell one owner in
// several ways, have a name that's blank, or name a parcel that isn't there.
pub fn from_saved(roll: [Parcel], saved: Map<ParcelId, Text>) -> Corrections {
  claim if are_spelled_one_way(roll, Map()) { are_spelled_one_way(roll, result.buyers) }
  claim every id, _ in result.buyers { id < roll.size and saved.has(id) }
  claim every id, text in saved { is_read(roll, result.buyers, id, text) }

  // To enter the names one by one would take seconds, if every parcel had one.
  var spellings = Map<Text, Text>(), buyers = Map<ParcelId, Name>()
  for at, listed in roll {
    invariant every key, spelling in spellings { key_of(spelling) == key }
    invariant if are_spelled_one_way(roll, Map()) {
      every i in 0..at { is_known(spellings, roll[i].deed.owner) }
    }

    spellings[key_of(listed.deed.owner)] = listed.deed.owner
  }

  for id, text in saved {
    invariant every key, spelling in spellings { key_of(spelling) == key }
    invariant if are_spelled_one_way(roll, Map()) {
      every listed in roll { is_known(spellings, listed.deed.owner) }
    }

    invariant every _, buyer in buyers { is_known(spellings, buyer) }
    invariant every done, _ in buyers {
      done < roll.size and saved.has(done) and not _rest.has(done)
    }

    invariant every done, written in saved {
      _rest.has(done) or is_read(roll, buyers, done, written)
    }

    name = name_from(text) else continue
    key = key_of(name)
    if id < roll.size and key != key_of(roll[id].deed.owner) {
      buyers[id] = spellings.get_or_insert(key, name)
    }
  }

  Corrections { buyers }
}

// The rest is what the claims above mean. None of it runs.

// Nobody would be counted twice for the way that their name was typed.
spec fn are_spelled_one_way(roll: [Parcel], buyers: Map<ParcelId, Name>) -> Bool {
  (every a in roll {
    every b in roll { spelled_alike(a.deed.owner, b.deed.owner) }
  })
    and every _, buyer in buyers {
      (every listed in roll { spelled_alike(buyer, listed.deed.owner) })
        and every _, other in buyers { spelled_alike(buyer, other) }
    }
}

spec fn spelled_alike(a: Str, b: Str) -> Bool { a == b or key_of(a) != key_of(b) }

// A saved name is its parcel's owner, in some spelling. A text that isn't a name is passed over.
spec fn is_read(roll: [Parcel], buyers: Map<ParcelId, Name>, id: ParcelId, text: Str) -> Bool {
  id >= roll.size or match name_from(text) {
    some(name) => key_of(buyers.get(id) else roll[id].deed.owner) == key_of(name)
    none => not buyers.has(id)
  }
}

spec fn is_known(spellings: Map<Text, Text>, owner: Str) -> Bool {
  spellings.get(key_of(owner)) == owner
}
