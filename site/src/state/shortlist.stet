// The sites that the planner has starred. They're saved in the browser.
import json { Json }
import storage
import widgets/toasts
import ../rules/groups { Group }
import ../rules/sites { Site }
import ../rules/verdicts { Verdict }
import ../town/crossings
import ../town/town
import ./criteria
import ./results

// One that isn't a site under the current needs is left out of the comparison.
pub data Finalist { key letter: Text, name: Text, site: Site, verdict: Verdict }

data Saved { groups: List<Group> = [] }
Saved is Json

live saved = storage.slot("finalists", Saved {})

// What's saved may have been written by hand, and repeat a group or name a parcel that isn't there.
live starred = Set.of(@saved.value.groups)
  .keys()
  .filter(
    group => not group.is_empty()
      and group == group.sorted()
      and group.all(id => id < town.parcels.size)
  )

pub live finalists = List.filled_by(@starred.size, index => finalist(index, @starred[index]))
pub live compared = @finalists.filter(it => it.verdict is :site)
pub live set_aside = @finalists.filter(it => it.verdict is not :site)

fn finalist(index: Int, group: Group) -> Finalist {
  Finalist {
    letter: letter(index),
    name: name_of(group),
    site: sites.describe(town.parcels, group),
    verdict: verdicts.of(town.parcels, criteria.needs, group),
  }
}

// A finalist goes by its location's name. One that's set aside has no location.
fn name_of(group: Group) -> Text {
  for place in results.places {
    if place.sites.any(site => site.parcels == group) { return crossings.name_of(place.parcels) }
  }

  crossings.name_of(group)
}

// A to Z, and then AA, as a spreadsheet's columns go.
fn letter(index: Int) -> Text {
  before = if index < 26 { "" } else { letter(index / 26 - 1) }
  "{before}{Char(u8(index % 26) + 'A')}"
}

expect [0, 25, 26, 52].map(index => letter(index)) == ["A", "Z", "AA", "BA"]

pub fn has(group: Group) -> Bool { @starred.has(group) }

pub fn toggle(group: Group) {
  if has(group) { remove(group) } else { insert(group, @saved.value.groups.size) }
}

pub action remove_with_undo(group: Group) {
  overlap if running

  position = @saved.value.groups.find(group) else return
  remove(group)
  if await toasts.show_with_button("Removed from the finalists", "Undo") { insert(group, position) }
}

fn remove(group: Group) {
  @saved.change(it => it.groups.retain(other => other != group))
}

// The list may have changed since `position` was read, in this tab or another.
fn insert(group: Group, position: Size) {
  @saved.change(it => {
    if not it.groups.has(group) { it.groups.insert(min(position, it.groups.size), group) }
  })
}
