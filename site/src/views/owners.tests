// Corrected owners, from the card's field to the file. The expected figures are the planner's own.
import random
import test_tabs { BrowserTab, css, open_tab, wait }
import ../rules/slow_search
import ../state/criteria { School }
import ../town/town
import ./steps {
  choose, correct, download_file, enter, headline, offers, open_card, open_nth_location,
  owners_found, remarks, rows_of, show, star, store_finalists,
}

with test_tabs

const refusal = "Enter a name of 1 to 60 characters."

fn list_all(tab: BrowserTab) -> Text {
  if tab.is_visible("All locations") { tab.click("All locations") }
  headline(tab)
}

test "a buyer who owns the land next door makes new sites, until the roll's owner is restored" {
  set_time_limit(120s)
  tab = open_tab("/")
  before = tab.texts(css(".results"))
  correct(tab, 84, "B. Rossi")
  expect tab.is_visible("On the roll: T. Pruitt") and tab.is_visible("Part of 3 sites")
  expect headline(tab) == "36 sites in 10 locations"
  expect remarks(tab) == ["1 parcel has a corrected owner."]
  open_nth_location(tab, 5)
  expect tab.texts(css("#chosen :is(strong, .figures)"))
    == ["Parcels 82 + 84 + 85 + 86", "5.05 ac · 2 buildings · $820,000"]
  expect tab.texts(css(".facts"))[0].starts_with("2 owners")
  expect tab.texts(css(".members .muted"))[1] == "· B. Rossi"
  tab.click("In one piece")
  expect list_all(tab) == "29 sites in 8 locations"
  tab.click("In one piece")
  open_card(tab, 84)
  tab.click("Restore")
  expect list_all(tab) == "33 sites in 9 locations" and tab.texts(css(".results")) == before
  expect tab.value("Owner") == "T. Pruitt" and tab.count(css(".roll")) == 0
}

test "a finalist is set aside when a stranger buys part of it, and is back once it buys more" {
  set_time_limit(120s)
  tab = open_tab("/")
  star(tab, "Ridge Rd & Grove Ave", "36 + 37 + 41 + 42")
  correct(tab, 37, "Larkspur Homes")
  open_card(tab, 36)
  expect tab.value("Owner") == "M. Sandoval" and not tab.is_visible("Restore")
  expect list_all(tab) == "32 sites in 8 locations"
  show(tab, "Finalists")
  expect tab.texts(css(".list :is(.finalist-letter, .reason)")) == ["A", "It has too many owners."]
  show(tab, "Map")
  correct(tab, 36, "Larkspur Homes")
  expect list_all(tab) == "33 sites in 9 locations"
  expect remarks(tab) == ["2 parcels have corrected owners."]
  show(tab, "Finalists")
  expect tab.texts(css("article :is(.finalist-letter, .owners)"))
    == ["A", "Owned by Larkspur Homes, K. Dalton"]
  expect rows_of(download_file(tab))[1..].map(row => row[10]) == ["Larkspur Homes; K. Dalton"]
}

test "a sale moves a parcel from one owner's site to another's, and the roll's name moves it back" {
  set_time_limit(120s)
  tab = open_tab("/")
  tab.click("At most 1 owner")
  expect headline(tab) == "7 sites in 4 locations"
  expect choose(tab, "90 + 91") and not choose(tab, "89 + 90")
  correct(tab, 90, "Tansy County")
  expect tab.is_visible("Restore") and list_all(tab) == "7 sites in 4 locations"
  expect choose(tab, "89 + 90") and not choose(tab, "90 + 91")
  correct(tab, 90, "Parks District")
  expect not tab.is_visible("Restore") and choose(tab, "90 + 91")
}

test "the offers go by the buyer, and taking one keeps the correction" {
  set_time_limit(120s)
  tab = open_tab("/")
  tab.click("At most 1 owner")
  enter(tab, "Usable acres", "9.00")
  tab.click("In one piece")
  expect offers(tab) == ["Settle for 6.17 acres", "Allow farm land"]
  correct(tab, 89, "Parks District")
  expect offers(tab)[0] == "Settle for 8.62 acres"
  tab.click("Settle for 8.62 acres")
  expect headline(tab) == "1 site in 1 location"
  expect tab.value("Owner") == "Parks District" and tab.is_visible("On the roll: Tansy County")
  expect choose(tab, "89 + 90 + 91")
}

test "a blank name or one that's too long is refused, and the owner stays as it was" {
  set_time_limit(120s)
  (tab, key) = (open_tab("/"), each("enter", "tab"))
  open_card(tab, 84)
  for owner in ["T. Pruitt", "x".repeat(60)] {
    enter(tab, "Owner", owner)
    saved = tab.stored(:local, "owners")
    for typed in ["", "   ", "\u{2800}", "\u{1}", "?", "y".repeat(61)] {
      expect not tab.is_visible(refusal)
      tab.type("Owner", typed)
      tab.press(key)
      expect tab.is_visible(refusal)
      expect tab.value("Owner") == owner and tab.stored(:local, "owners") == saved
      wait(10s)
    }
  }
}

test "Escape in the field neither saves a name nor drops it, and closes nothing" {
  tab = open_tab("/")
  open_nth_location(tab, 1)
  tab.click(css(".members b", text: "90"))
  tab.type("Owner", "Tansy County")
  tab.press("escape")
  expect tab.attribute(css(".parcel-card"), "aria-label") == "Parcel 90"
  expect headline(tab) == "1 Orchard St & Dogwood Ave, SE"
  expect tab.value("Owner") == "Tansy County" and not tab.is_visible("Restore")
  tab.press("enter")
  expect tab.is_visible("On the roll: Parks District") and tab.is_visible("Restore")
}

test "a buyer counts once, whatever the capitals and the spaces" {
  tab = open_tab("/")
  correct(tab, 84, " b.  ROSSI ")
  expect tab.value("Owner") == "B. Rossi" and headline(tab) == "36 sites in 10 locations"
}

test "a correction outlasts the other buttons and a reload, and shows in other tabs" {
  set_time_limit(120s)
  (tab, already_open) = (open_tab("/"), open_tab("/"))
  correct(tab, 84, "B. Rossi")
  open_card(tab, 90)
  tab.click("Rule out")
  _ = list_all(tab)
  expect remarks(tab) == ["1 parcel is ruled out. Allow all", "1 parcel has a corrected owner."]
  for button in ["Allow all", "Middle", "Elementary"] { tab.click(button) }
  expect headline(tab) == "36 sites in 10 locations"
  tab.reload()
  for shown in [tab, already_open, open_tab("/")] {
    expect shown.attribute("Elementary", "aria-pressed") == "true"
    expect headline(shown) == "36 sites in 10 locations"
  }
}

test "the Parcels tab marks a corrected owner, and no longer finds the parcel by its seller" {
  set_time_limit(120s)
  tab = open_tab("/")
  before = owners_found(tab, "T. Pruitt")
  expect before.has("84 T. Pruitt")
  show(tab, "Map")
  correct(tab, 84, "B. Rossi")
  expect owners_found(tab, "corrected") == ["84 B. Rossi (corrected)"]
  expect owners_found(tab, "T. Pruitt") == before.filter(row => row != "84 T. Pruitt")
}

test "the widest name widens nothing, on a phone or a desktop" {
  set_time_limit(180s)
  (tab, width, name) = (open_tab("/"), each(390, 1280), "W".repeat(60))
  tab.resize(width, 800)
  tab.set_frame_rate(10)
  store_finalists(tab, ["89 + 90"])
  correct(tab, 90, name)
  expect tab.texts(css(".members .muted")) == ["· Tansy County", "· {name}"]
  for part in ["html", ".results", ".parcel-card"] {
    expect not tab.overflows_horizontally(css(part))
  }

  show(tab, "Finalists")
  expect tab.texts(css(".owners")) == ["Owned by Tansy County, {name}"]
  for part in ["html", "article"] { expect not tab.overflows_horizontally(css(part)) }
  expect owners_found(tab, "corrected") == ["90 {name} (corrected)"]
  last = tab.bounding_box(css("tbody td:last-child"))
  expect last.x + last.width <= F64(width) and not tab.overflows_horizontally(css("html"))
}

// Parcels 89, 90 and 91 are a block of their own, so the slow search can try every part of it.
test "whatever two tabs correct and restore, both go by the latest owners" {
  set_time_limit(180s)
  var rng = random.new(each(1..=2)), sold = copy town.parcels
  tabs = [open_tab("/"), open_tab("/")]
  tabs[0].click("At most 1 owner")
  var needs = School.elementary.needs()
  needs.max_owners = 1
  for _ in 0..12 {
    (tab, id) = (tabs[rng.below(2)], rng.between(88, 90))
    if rng.chance(0.15) { tab.reload() }
    open_card(tab, id + 1)
    if sold[id] != town.parcels[id] and rng.chance(0.4) {
      tab.click("Restore")
      sold[id] = town.parcels[id]
    } else {
      buyer = ["Tansy County", "Parks District", "Larkspur Homes"][rng.below(3)]
      enter(tab, "Owner", buyer)
      sold[id].deed.owner = buyer
    }

    sites = slow_search.sites_among(sold, needs, [88, 89, 90])
    corrected = town.ids.count(it => sold[it] != town.parcels[it])
    for shown in tabs {
      open_card(shown, id + 1)
      expect shown.value("Owner") == sold[id].deed.owner
      expect shown.is_visible("Restore") == (sold[id] != town.parcels[id])

      // The rest of the town has six sites.
      expect list_all(shown).cut(' ').0 == "{6 + sites.size}"
      expect remarks(shown).map(text => text.cut(' ').0.to_int())
        == if corrected == 0 { [] } else { [corrected] }
    }
  }
}

test "a known owner counts once, whatever the punctuation and the characters that can't be seen" {
  set_time_limit(120s)
  tab = open_tab("/")
  for typed in [
    "B. Rossi\u{200b}",
    "B. Ros\u{ad}si",
    "\u{202a}B. Rossi\u{202c}",
    "B.Rossi",
    "b rossi",
  ] {
    correct(tab, 84, typed)
    expect tab.value("Owner") == "B. Rossi" and list_all(tab) == "36 sites in 10 locations"
    correct(tab, 84, "T. Pruitt\u{200e}")
    expect not tab.is_visible("Restore") and list_all(tab) == "33 sites in 9 locations"
  }
}

test "a stranger counts once with either apostrophe, but accents make another owner" {
  (first, second, kept, found) = each(
    ("O'Brien Homes", "O’Brien Homes", "O'Brien Homes", "33 sites in 9 locations"),
    ("Núñez Homes", "Nunez Homes", "Nunez Homes", "32 sites in 8 locations"),
  )
  tab = open_tab("/")
  correct(tab, 36, first)
  correct(tab, 37, second)
  expect tab.value("Owner") == kept and list_all(tab) == found
}
