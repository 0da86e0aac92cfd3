// Puts the page's values into the planner's words: first figures, then results and reasons, and
// then notices. A control's own label is in its view.
import ../land/parcel { ParcelId }
import ../rules/concessions { Concession }
import ../rules/groups { Needs }
import ../rules/roster { Letter }
import ../rules/shortfalls { Shortfall }
import ../rules/sites { Site }
import ../rules/verdicts { Verdict }
import ../state/results { Standing }

pub fn dollars(amount: Int) -> Text { "${amount.with_commas()}" }
pub fn feet(length: Int) -> Text { "{length.with_commas()} ft" }
pub fn site_count(count: Int) -> Text { count.with_noun("site", "sites") }
pub fn building_count(count: Int) -> Text { count.with_noun("building", "buildings") }
pub fn owner_count(count: Int) -> Text { count.with_noun("owner", "owners") }

pub fn parcel_numbers(ids: [ParcelId]) -> Text {
  noun = if ids.size == 1 { "Parcel" } else { "Parcels" }
  "{noun} {ids.map(id => "{parcel.number(id)}").join(" + ")}"
}

pub fn needs(asked: Needs) -> Text {
  piece = if asked.in_one_piece { ", in one piece" } else { "" }
  "{asked.area} ac, {feet(asked.frontage)}, up to {owner_count(asked.max_owners)}{piece}"
}

// The three things that sites are compared by.
pub fn figures(site: Site) -> Text {
  "{site.land.usable} ac · {building_count(site.buildings)} · {dollars(site.value)}"
}

pub fn standing(found: Standing) -> Text {
  match found {
    :alone => "A site by itself"
    :in_groups(count) => "Part of {site_count(count)}"
    :in_no_site => "Not part of any site"
    :wrong_zone => "Its zoning isn't allowed"
    :ruled_out => "Ruled out"
  }
}

pub fn offer(concession: Concession) -> Text {
  match concession {
    :area(acres) => "Settle for {acres} acres"
    :frontage(length) => "Settle for {feet(length)} of frontage"
    :owners(count) => "Deal with {owner_count(count)}"
    :zones(zones) => "Allow {zones.map(zone => zone.name).join(" and ")} land"
    :allow_all => "Allow the parcels that are ruled out"
    :allow_pieces => "Allow land in pieces"
  }
}

pub fn verdict(found: Verdict) -> Text {
  match found {
    :site => "It's a site."
    :not_a_group => "It isn't a group of up to four adjoining parcels."
    :misses(missed) => missed.map(shortfall).join(" ")
    :part_is_enough => "A smaller part of it is enough."
  }
}

fn shortfall(missing: Shortfall) -> Text {
  match missing {
    :area(acres) => "It's {acres} ac too small."
    :frontage(length) => "It lacks {feet(length)} of frontage."
    :owners => "It has too many owners."
    :zoning => "Its zoning isn't allowed."
    :ruled_out => "It has a parcel that's ruled out."
    :no_piece(acres, length) =>
      "No one piece is enough. Its largest has {acres} ac and {feet(length)}."
  }
}

pub const refused_name = "Enter a name of 1 to 60 characters."

// Several notices can show at once, so each names what its Undo would bring back.
pub fn removed(letter: Letter, ids: [ParcelId]) -> Text {
  "Removed {roster.spelled(letter)}, {parcel_numbers(ids)}"
}

// A notice that named hundreds would outgrow the window.
pub fn allowed(ids: [ParcelId]) -> Text {
  named = ids[..min(ids.size, 10)].map(id => "{parcel.number(id)}")
  rest = if named.size < ids.size { " and {ids.size - named.size} more" } else { "" }
  "No parcels are ruled out now. Allowed {named.join(", ")}{rest}"
}

expect allowed(List.filled_by(12, id => ParcelId(id))).ends_with(" 9, 10 and 2 more")
expect dollars(1_250_000) == "$1,250,000"
expect parcel_numbers([0]) == "Parcel 1" and parcel_numbers([6, 8]) == "Parcels 7 + 9"
