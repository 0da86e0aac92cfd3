import test_tabs { css, open_tab, role }
import ../map/paths
import ./steps { ids_of, on_map }

with test_tabs

test "a parcel's card has its record, and says what the search made of it" {
  tab = open_tab("/")
  tab.click(on_map(7))
  expect tab.texts(css(".parcel-card :is(h2, p)")) == [
    "Parcel 7, 239 Orchard St",
    "Farm · $135,000",
    "0 buildings · 969 ft of frontage",
    "Adjoins 4 6",
  ]
  expect tab.value("Owner") == "Yoon Dairy"
  expect tab.texts(css(".parcel-card dd")) == ["5.54 ac", "− 0.00 ac", "− 1.94 ac", "3.60 ac"]
  expect tab.is_visible("Its zoning isn't allowed")
  tab.click("Farm")
  expect tab.is_visible("Part of 1 site")
  tab.type("Acres slider", "3.5")
  expect tab.is_visible("A site by itself")
  tab.type("Acres slider", "20")
  expect tab.is_visible("Not part of any site")
}

// On the map, 262 runs below 260 and 261, and ends at 264.
test "the keyboard can find out which parcels adjoin one, and open them" {
  tab = open_tab("/")
  tab.press_in(css(".location", showing: "Main St & Fir Ave"), "enter")
  tab.press_in(css(".members button", showing: "394 Elm Ave"), "enter")
  expect tab.texts(css(".neighbors button")) == ["260", "261", "264"]
  tab.press_in(role(:button, "Parcel 260"), "enter")
  expect tab.attribute(css(".inspected"), "d") == paths.lots(ids_of("260"))
  expect tab.texts(css(".neighbors button")) == ["261", "262"]
  expect tab.is_focused(css(".parcel-card"))
}
