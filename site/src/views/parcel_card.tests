import test_tabs { css, open_tab, role }
import ../map/paths
import ./steps { ids_of, notices, on_map, open_location, remarks }

with test_tabs

test "a parcel's card has its record, and says what the search made of it" {
  tab = open_tab("/")
  tab.click(on_map(7))
  expect tab.texts(css(".parcel-card :is(h2, p)")) == [
    "Parcel 7, 239 Orchard St",
    "Farm · $135,000",
    "0 buildings · 969 ft of frontage",
    "Adjoins 4 6",
  ]
  expect tab.value("Owner") == "Yoon Dairy"
  expect tab.texts(css(".parcel-card dd")) == ["5.54 ac", "− 0.00 ac", "− 1.94 ac", "3.60 ac"]
  expect tab.is_visible("Its zoning isn't allowed")
  tab.click("Farm")
  expect tab.is_visible("Part of 1 site")
  tab.type("Acres slider", "3.5")
  expect tab.is_visible("A site by itself")
  tab.type("Acres slider", "20")
  expect tab.is_visible("Not part of any site")
}

test "a click on a gold parcel opens the best site that uses it, and Escape goes back a step" {
  tab = open_tab("/")
  tab.click(on_map(91))
  expect tab.texts(css("#chosen strong")) == ["Parcels 89 + 91"]
  tab.click(on_map(91))
  expect tab.is_visible("Part of 2 sites")
  tab.press("escape")
  expect tab.count(css(".parcel-card")) == 0 and tab.is_visible("All locations")
  tab.press("escape")
  expect tab.is_visible("33 sites in 9 locations")
}

test "a parcel that's ruled out leaves every site, until it's allowed again" {
  tab = open_tab("/")
  tab.click(on_map(89))
  tab.click(css(".members button", showing: "406 Orchard St"))
  tab.click("Rule out")
  expect tab.texts(css(".choice strong")) == ["Parcels 90 + 91"]
  expect tab.attribute(css(".ruled-out"), "d") == paths.lots(ids_of("89"))

  tab.reload()
  tab.click("Elementary")
  expect tab.is_visible("31 sites in 9 locations")
  tab.click("Allow all")
  expect tab.is_visible("33 sites in 9 locations")
}

test "two parcels can be ruled out, and one of them allowed again" {
  tab = open_tab("/")
  open_location(tab, "Main St & Fir Ave")
  for number in [261, 262] {
    tab.click(css(".members b", text: "{number}"))
    tab.click("Rule out")
    expect tab.texts(css(".standing")) == ["Ruled out"]
  }

  expect tab.attribute(css(".ruled-out"), "d") == paths.lots(ids_of("261 + 262"))
  expect tab.is_visible("28 sites in 8 locations")
  expect remarks(tab) == ["2 parcels are ruled out. Allow all"]
  expect tab.attribute("Elementary", "aria-pressed") == "true"
  tab.click("Allow again")
  expect tab.attribute(css(".ruled-out"), "d") == paths.lots(ids_of("261"))
  expect tab.is_visible("29 sites in 9 locations") and tab.is_visible("Part of 1 site")
}

test "allowing all the parcels again can be undone" {
  tab = open_tab("/")
  open_location(tab, "Main St & Fir Ave")
  for number in [261, 262] {
    tab.click(css(".members b", text: "{number}"))
    tab.click("Rule out")
  }

  tab.click("Allow all")
  expect tab.is_visible("33 sites in 9 locations")
  tab.click("Undo")
  expect tab.attribute(css(".ruled-out"), "d") == paths.lots(ids_of("261 + 262"))
  expect tab.is_visible("28 sites in 8 locations")
}

test "each notice names the parcels that its Undo rules out again" {
  tab = open_tab("/")
  for numbers in [[7], [1, 60]] {
    for number in numbers {
      tab.click(on_map(number))
      tab.click("Rule out")
      tab.click("Close the parcel")
    }

    tab.click("Allow all")
  }

  expect notices(tab)
    == ["No parcels are ruled out now. Allowed 1, 60", "No parcels are ruled out now. Allowed 7"]
  tab.click(css(".toast:last-child button", text: "Undo"))
  expect tab.attribute(css(".ruled-out"), "d") == paths.lots(ids_of("7"))
}

test "Undo keeps what another tab has ruled out or asked for meanwhile" {
  (tab, other) = (open_tab("/"), open_tab("/"))
  tab.click(on_map(7))
  tab.click("Rule out")
  tab.click("Allow all")
  for number in [7, 1] {
    other.click(on_map(number))
    other.click("Rule out")
  }

  other.click("Farm")
  tab.click("Undo")
  expect remarks(tab) == ["2 parcels are ruled out. Allow all"]
  expect tab.is_checked("Farm")
}

// On the map, 262 runs below 260 and 261, and ends at 264.
test "the keyboard can find out which parcels adjoin one, and open them" {
  tab = open_tab("/")
  tab.press_in(css(".place", showing: "Main St & Fir Ave"), "enter")
  tab.press_in(css(".members button", showing: "394 Elm Ave"), "enter")
  expect tab.texts(css(".neighbors button")) == ["260", "261", "264"]
  tab.press_in(role(:button, "Parcel 260"), "enter")
  expect tab.attribute(css(".inspected"), "d") == paths.lots(ids_of("260"))
  expect tab.texts(css(".neighbors button")) == ["261", "262"]
  expect tab.is_focused(css(".parcel-card"))
}
