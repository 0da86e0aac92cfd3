// The expected figures were worked out from the parcels' records, without the page's search.
import test_tabs { css, open_blank_tab, open_tab, role }
import ../map/paths
import ./steps { enter, headline, ids_of, stored_needs }

with test_tabs

test "the first screen lists and draws the sites for an elementary school" {
  tab = open_tab("/")
  expect headline(tab) == "33 sites in 9 locations"
  expect tab.is_visible("0 single parcels and 33 groups of neighbors")
  expect tab.texts(css(".place strong"))[0] == "Orchard St & Dogwood Ave, SE"
  expect tab.texts(css(".place .count"))[..3] == ["best of 3", "best of 4", "best of 10"]
  expect tab.texts(css(".place .figures"))[..3] == [
    "5.52 ac · 0 buildings · $506,000",
    "5.57 ac · 0 buildings · $533,000",
    "5.62 ac · 1 building · $654,000",
  ]
  expect tab.count(css(".pin")) == 9
  expect tab.attribute(css(".zone + .candidate"), "d") == paths.lots(ids_of("89 + 90 + 91"))
}

test "each need changes what's found" {
  set_time_limit(120s)
  (control, typed, expected) = each(
    ("Usable acres", "6", "11 sites in 4 locations"),
    ("Acres slider", "6", "11 sites in 4 locations"),
    ("Feet of frontage", "1500", "14 sites in 5 locations"),
    ("Frontage slider", "1500", "14 sites in 5 locations"),
    ("At most 1 owner", "", "7 sites in 4 locations"),
    ("Civic", "", "21 sites in 6 locations"),
    ("Farm", "", "63 sites in 23 locations"),
    ("Middle", "", "32 sites in 6 locations"),
    ("High", "", "35 sites in 5 locations"),
  )
  tab = open_tab("/")
  if typed.is_empty() { tab.click(control) } else { enter(tab, control, typed) }

  expect headline(tab) == expected
  tab.reload()
  expect headline(tab) == expected
}

test "an area that makes no sense isn't searched for" {
  tab = open_tab("/")
  tab.type("Usable acres", each("", "-3", "lots", "5.001"))
  tab.press("tab")
  expect headline(tab) == "33 sites in 9 locations"
  expect tab.value("Usable acres") == "5.00"
}

const acres_hint = "Enter 0 or more acres, with at most two decimals."
const feet_hint = "Enter 0 or more feet, as a whole number."

test "a refused number says what to enter" {
  set_time_limit(120s)
  tab = open_tab("/")
  for (field, typed, hint) in [
    ("Usable acres", "5.125", acres_hint),
    ("Usable acres", "-1", acres_hint),
    ("Usable acres", "five", acres_hint),
    ("Feet of frontage", "400.5", feet_hint),
  ] {
    enter(tab, field, typed)
    expect tab.has_text(role(:alert), hint)
    expect headline(tab) == "33 sites in 9 locations"
  }

  enter(tab, "Feet of frontage", "1,200")
  expect headline(tab) == "23 sites in 8 locations"
}

// Each entry comes with the hundredths that it stands for as acres, and the feet, if it's accepted.
const entries: List<(Text, Int?, Int?)> = [
  ("7", 700, 7),
  ("5.125", none, none),
  ("5.500", none, none),
  ("6.25", 625, none),
  ("-1", none, none),
  (".5", 50, none),
  ("0", 0, 0),
  ("five", none, none),
  ("5,5", none, none),
  (" +6 ", 600, 6),
  ("99999999999999999999", none, none),
  ("1,200", 120_000, 1200),
]

test "however an entry is ended, it's either saved or refused with its own field's sentence" {
  set_time_limit(120s)
  (is_area, key) = (each(true, false), each("enter", "tab"))
  (field, hint) = if is_area {
    ("Usable acres", acres_hint)
  } else {
    ("Feet of frontage", feet_hint)
  }

  tab = open_tab("/")

  // Another field would need a sentence too.
  expect tab.count(css(".needs input:not([type])")) == 2
  var saved: Int? = none
  for (typed, hundredths, feet) in entries {
    tab.type(field, typed)
    tab.press(key)
    accepted = if is_area { hundredths } else { feet }
    if accepted is not none { saved = accepted }
    needs = stored_needs(tab)
    expect saved == some(if is_area { needs.area.units } else { needs.frontage })
    expect tab.texts(role(:alert)) == if accepted is none { ["{hint} Dismiss"] } else { [] }
  }
}

test "an entry that could be two numbers in the planner's language says so" {
  tab = open_blank_tab()
  tab.set_language("de")
  tab.visit("/")
  enter(tab, "Feet of frontage", "1.200")
  expect tab.has_text(role(:alert), "That could be two numbers.")
}

test "a school is only marked while its needs are the ones that are set" {
  tab = open_tab("/")
  tab.click("Residential")
  expect tab.attribute("Elementary", "aria-pressed") == "false"
  tab.click("Residential")
  expect tab.attribute("Elementary", "aria-pressed") == "true"
}

test "the order picks each location's best site, and ranks the locations by it" {
  tab = open_tab("/")
  tab.type("Order", "Most usable land first")
  expect tab.texts(css(".place .figures"))[..2]
    == ["6.38 ac · 1 building · $1,304,000", "6.17 ac · 2 buildings · $1,861,000"]
}

test "the fewest buildings and the lowest value put different locations fourth" {
  tab = open_tab("/")
  fourth = css("li:nth-child(4) > .place :is(strong, .figures)")
  expect tab.texts(fourth) == ["Main St & Fir Ave, SW", "5.42 ac · 1 building · $1,058,000"]
  tab.type("Order", "Lowest value first")
  expect tab.texts(fourth) == ["Chapel St & Alder Ave, SE", "5.20 ac · 3 buildings · $931,000"]
  tab.click(css(".pin", text: "4"))
  expect tab.texts(css(".results h2")) == ["4 Chapel St & Alder Ave, SE"]
  expect tab.texts(css("#chosen .figures")) == ["5.20 ac · 3 buildings · $931,000"]
}

test "single parcels are counted apart from groups, and each pin is on its own location" {
  tab = open_tab("/")
  tab.click("Farm")
  expect tab.is_visible("7 single parcels and 56 groups of neighbors")
  (pins, locations) = (tab.bounding_boxes(css(".pin")), tab.bounding_boxes(css(".candidate")))
  expect pins.size == 23
  for i, pin in pins { expect pin.overlaps(locations[i]) }
}
