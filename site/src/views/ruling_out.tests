// Ruling parcels out and allowing them again, with the Undo of "Allow all".
import test_tabs { css, open_tab }
import ../map/paths
import ./steps { ids_of, notices, on_map, open_location, remarks }

with test_tabs

test "a parcel that's ruled out leaves every site, until it's allowed again" {
  tab = open_tab("/")
  tab.click(on_map(89))
  tab.click(css(".members button", showing: "406 Orchard St"))
  tab.click("Rule out")
  expect tab.texts(css(".choice strong")) == ["Parcels 90 + 91"]
  expect tab.attribute(css(".ruled-out"), "d") == paths.lots(ids_of("89"))

  tab.reload()
  tab.click("Elementary")
  expect tab.is_visible("31 sites in 9 locations")
  tab.click("Allow all")
  expect tab.is_visible("33 sites in 9 locations")
}

test "two parcels can be ruled out, and one of them allowed again" {
  tab = open_tab("/")
  open_location(tab, "Main St & Fir Ave")
  for number in [261, 262] {
    tab.click(css(".members b", text: "{number}"))
    tab.click("Rule out")
    expect tab.texts(css(".standing")) == ["Ruled out"]
  }

  expect tab.attribute(css(".ruled-out"), "d") == paths.lots(ids_of("261 + 262"))
  expect tab.is_visible("28 sites in 8 locations")
  expect remarks(tab) == ["2 parcels are ruled out. Allow all"]
  expect tab.attribute("Elementary", "aria-pressed") == "true"
  tab.click("Allow again")
  expect tab.attribute(css(".ruled-out"), "d") == paths.lots(ids_of("261"))
  expect tab.is_visible("29 sites in 9 locations") and tab.is_visible("Part of 1 site")
}

test "allowing all the parcels again can be undone" {
  tab = open_tab("/")
  open_location(tab, "Main St & Fir Ave")
  for number in [261, 262] {
    tab.click(css(".members b", text: "{number}"))
    tab.click("Rule out")
  }

  tab.click("Allow all")
  expect tab.is_visible("33 sites in 9 locations")
  tab.click("Undo")
  expect tab.attribute(css(".ruled-out"), "d") == paths.lots(ids_of("261 + 262"))
  expect tab.is_visible("28 sites in 8 locations")
}

test "each notice names the parcels that its Undo rules out again" {
  tab = open_tab("/")
  for numbers in [[7], [1, 60]] {
    for number in numbers {
      tab.click(on_map(number))
      tab.click("Rule out")
      tab.click("Close the parcel")
    }

    tab.click("Allow all")
  }

  expect notices(tab)
    == ["No parcels are ruled out now. Allowed 1, 60", "No parcels are ruled out now. Allowed 7"]
  tab.click(css(".toast:last-child button", text: "Undo"))
  expect tab.attribute(css(".ruled-out"), "d") == paths.lots(ids_of("7"))
}

test "Undo keeps what another tab has ruled out or asked for meanwhile" {
  (tab, other) = (open_tab("/"), open_tab("/"))
  tab.click(on_map(7))
  tab.click("Rule out")
  tab.click("Allow all")
  for number in [7, 1] {
    other.click(on_map(number))
    other.click("Rule out")
  }

  other.click("Farm")
  tab.click("Undo")
  expect remarks(tab) == ["2 parcels are ruled out. Allow all"]
  expect tab.is_checked("Farm")
}
