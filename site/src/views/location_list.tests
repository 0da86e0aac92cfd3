// The list of locations, its order and its pins. The expected figures were worked out from the
// parcels' records, without the page's search.
import test_tabs { css, open_tab }
import ../map/paths
import ./steps { enter, headline, ids_of, open_nth_location }

with test_tabs

test "the first screen lists and draws the sites for an elementary school" {
  tab = open_tab("/")
  expect headline(tab) == "33 sites in 9 locations"
  expect tab.is_visible("0 single parcels and 33 groups of neighbors")
  expect tab.texts(css(".location strong"))[0] == "Orchard St & Dogwood Ave, SE"
  expect tab.texts(css(".location .count"))[..3] == ["best of 3", "best of 4", "best of 10"]
  expect tab.texts(css(".location .figures"))[..3] == [
    "5.52 ac · 0 buildings · $506,000",
    "5.57 ac · 0 buildings · $533,000",
    "5.62 ac · 1 building · $654,000",
  ]
  expect tab.count(css(".pin")) == 9
  expect tab.attribute(css(".zone + .candidate"), "d") == paths.lots(ids_of("89 + 90 + 91"))
}

test "single parcels are counted apart from groups, and each pin is on its own location" {
  tab = open_tab("/")
  tab.click("Farm")
  expect tab.is_visible("7 single parcels and 56 groups of neighbors")
  (pins, locations) = (tab.bounding_boxes(css(".pin")), tab.bounding_boxes(css(".candidate")))
  expect pins.size == 23
  for i, pin in pins { expect pin.overlaps(locations[i]) }
}

test "the order picks each location's best site, and ranks the locations by it" {
  tab = open_tab("/")
  tab.type("Order", "Most usable land first")
  expect tab.texts(css(".location .figures"))[..2]
    == ["6.38 ac · 1 building · $1,304,000", "6.17 ac · 2 buildings · $1,861,000"]
}

test "the fewest buildings and the lowest value put different locations fourth" {
  tab = open_tab("/")
  fourth = css("li:nth-child(4) > .location :is(strong, .figures)")
  expect tab.texts(fourth) == ["Main St & Fir Ave, SW", "5.42 ac · 1 building · $1,058,000"]
  tab.type("Order", "Lowest value first")
  expect tab.texts(fourth) == ["Chapel St & Alder Ave, SE", "5.20 ac · 3 buildings · $931,000"]
  tab.click(css(".pin", text: "4"))
  expect tab.texts(css(".results h2")) == ["4 Chapel St & Alder Ave, SE"]
  expect tab.texts(css("#chosen .figures")) == ["5.20 ac · 3 buildings · $931,000"]
}

test "the widest searches still answer" {
  tab = open_tab("/")
  tab.click("High")
  expect tab.is_visible("35 sites in 5 locations")
  tab.type("Frontage slider", "0")
  tab.type("Acres slider", "4")
  expect tab.is_visible("778 sites in 62 locations")
  tab.type("Acres slider", "3")
  expect tab.is_visible("970 sites in 76 locations")
}

test "two locations may share a name, and each row opens its own" {
  set_time_limit(120s)
  tab = open_tab("/")
  tab.click("At most 1 owner")
  enter(tab, "Usable acres", "2.50")
  expect headline(tab) == "37 sites in 21 locations"
  for (number, parcels) in [(2, "Parcels 261 + 262"), (6, "Parcel 260")] {
    expect tab.texts(css(".location strong"))[number - 1] == "Main St & Elm Ave, SE"
    open_nth_location(tab, number)
    expect headline(tab) == "{number} Main St & Elm Ave, SE"
    expect tab.texts(css("#chosen strong")) == [parcels]
    expect tab.is_visible("There's one site here. Star it to compare it with others.")
    tab.click("All locations")
  }
}
