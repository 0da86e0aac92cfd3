// The sites that the planner has starred. They're saved in the browser.
import json { Json }
import storage
import ../rules/groups { Group }
import ../rules/roster { Entry, Letter, Roster }
import ../rules/sites { Site }
import ../rules/verdicts { Verdict }
import ../town/town
import ./criteria
import ./ownership
import ./results

// One that isn't a site under the current needs is left out of the comparison.
pub data Finalist { key letter: Text, name: Text, site: Site, verdict: Verdict }

// `letters` has one for each group. An earlier page saved none, and lettered them by their
// locations.
data Saved { groups: List<Group> = [], letters: List<Letter> = [], highest: Int = 0 }
Saved is Json

// What's saved may have been written by hand, and repeat a group or a letter, or name a parcel that
// isn't there.
fn Saved.read(self) -> Roster {
  var found = Roster()
  for i, group in @groups {
    if not group.is_empty()
        and group == group.sorted()
        and group.all(id => id < town.parcels.size) {
      found.add(group, former: @letters.get(i))
    }
  }

  found.use_up_to(@highest)
  found
}

fn Saved.revise<R>(edit self, change: fn(edit Roster) -> R) -> R {
  var newest = @read()
  answer = change(edit newest)
  @groups = newest.entries.map(entry => entry.group)
  @letters = newest.entries.map(entry => entry.letter)
  @highest = newest.highest
  answer
}

live saved = storage.slot("finalists", Saved {})
live starred = @saved.value.read()

pub live finalists = @starred.entries.map(entry => finalist(entry))
pub live compared = @finalists.filter(it => it.verdict is :site)
pub live set_aside = @finalists.filter(it => it.verdict is not :site)

fn finalist(entry: Entry) -> Finalist {
  Entry { letter, group } = entry
  Finalist {
    letter: roster.spelled(letter),
    name: results.name_of(group),
    site: sites.describe(ownership.parcels, criteria.needs, group),
    verdict: verdicts.of(ownership.parcels, criteria.needs, group),
  }
}

pub fn has(group: Group) -> Bool { @starred.has(group) }

pub fn add(group: Group, former: Letter? = none) {
  @saved.change(it => it.revise(newest => newest.add(group, former: former)))
}

// Returns the letter that it had, or none if it wasn't a finalist.
pub fn remove(group: Group) -> Letter? {
  @saved.change(it => it.revise(newest => newest.remove(group)))
}
