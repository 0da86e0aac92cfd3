// Who owns each parcel, by the planner's corrections to the roll. They're saved in the browser.
import json { Json }
import storage
import ../land/parcel { ParcelId }
import ../rules/corrections { Corrections }
import ../rules/owner_names { Name }
import ../town/town

// These are plain texts, so that one that isn't a name doesn't make them all unreadable.
data Saved { buyers: Map<ParcelId, Text> = Map() }
Saved is Json

fn Saved.read(self) -> Corrections { corrections.from_saved(town.parcels, @buyers) }

fn Saved.revise(edit self, change: fn(edit Corrections)) {
  var newest = @read()
  change(edit newest)
  @buyers = Map.of(newest.buyers.keys(), id => (id, newest.buyers[id]))
}

live saved = storage.slot("owners", Saved {})

// Whatever depends on an owner has to read these, since `town.parcels` still has the sellers.
pub live parcels = @saved.value.read().applied_to(town.parcels)
pub live corrected_count = town.ids.count(id => is_corrected(id))

pub fn on_the_roll(id: ParcelId) -> Text { town.parcels[id].deed.owner }
pub fn is_corrected(id: ParcelId) -> Bool { @parcels[id].deed.owner != on_the_roll(id) }

pub fn correct(id: ParcelId, name: Name) {
  @saved.change(it => it.revise(newest => newest.enter(town.parcels, id, name)))
}

pub fn restore(id: ParcelId) { @saved.change(it => it.revise(newest => newest.restore(id))) }
