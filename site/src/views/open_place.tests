import test_tabs { css, open_tab, wait }
import ../map/paths
import ../town/town
import ./steps { ids_of, open_location }

with test_tabs

test "a location lists its sites, and shows the best one's arithmetic" {
  tab = open_tab("/")
  open_location(tab, "Main St & Fir Ave")
  expect tab.texts(css(".choice strong")) == [
    "Parcels 261 + 262 + 263 + 264",
    "Parcels 260 + 261 + 264",
    "Parcels 260 + 261 + 262",
    "Parcels 260 + 261 + 263",
    "Parcels 260 + 262 + 263 + 264",
  ]
  expect tab.texts(css(".members button > :last-child"))
    == ["2.09 ac", "2.10 ac", "1.18 ac", "1.90 ac"]
  expect tab.texts(css(".ledger dt")) == ["All land", "Flood land", "Protected strips", "Usable"]
  expect tab.texts(css(".ledger dd")) == ["7.27 ac", "− 1.85 ac", "− 0.00 ac", "5.42 ac"]
  expect tab.texts(css(".facts")) == ["2 owners · 1,277 ft of street frontage"]
}

test "the map draws the site that's chosen, and outlines the one that's pointed at" {
  tab = open_tab("/")
  tab.click(css(".pin", text: "1"))
  expect tab.attribute(css(".displaced"), "d") == ""
  tab.hover(css(".choice > .plain", showing: "Parcels 89 + 91"))
  expect tab.attribute(css(".pointed"), "d") == paths.border(ids_of("89 + 91"))
  tab.click(css(".choice > .plain", showing: "Parcels 89 + 91"))
  expect tab.attribute(css(".site-fill"), "d") == paths.lots(ids_of("89 + 91"))
  expect tab.attribute(css(".displaced"), "d") == paths.polygons(town.plat.plots[90].buildings)
  expect tab.texts(css(".parcel-number")) == ["89", "90", "91"]
}

test "a site that stops qualifying gives way to one that does, and then the location closes" {
  tab = open_tab("/")
  tab.click(css(".pin", text: "1"))
  tab.click("At most 1 owner")
  expect tab.texts(css("#chosen strong")) == ["Parcels 90 + 91"]
  tab.click("Civic")
  tab.click("Civic")
  expect tab.is_visible("7 sites in 4 locations") and tab.count(css("#chosen")) == 0
}

test "the map flies to a location, and back even if the flight is cut short" {
  tab = open_tab("/")
  whole = tab.bounding_box(css(".map .streets"))
  tab.click(css(".pin", text: "1"))
  wait(1s)
  (frame, site) = (tab.bounding_box(css(".map")), tab.bounding_box(css(".site-fill")))
  expect site.width > frame.width / 5.0
  expect frame.x < site.x and site.x + site.width < frame.x + frame.width
  expect frame.y < site.y and site.y + site.height < frame.y + frame.height

  tab.click("All locations")
  open_location(tab, "Main St & Fir Ave")
  wait(200ms)
  tab.click("All locations")
  wait(1s)
  expect tab.bounding_box(css(".map .streets")) == whole
}

test "the map outlines all of a location and its chosen site, and a row only while it's pointed at" {
  tab = open_tab("/")
  tab.hover(css(".place", showing: "Orchard St & Dogwood Ave"))
  expect tab.attribute(css(".pointed"), "d") == paths.border(ids_of("89 + 90 + 91"))
  tab.hover(css("h1"))
  expect tab.attribute(css(".pointed"), "d") == ""
  tab.click(css(".pin", text: "1"))
  expect tab.attribute(css(".ruled-out + .border"), "d") == paths.border(ids_of("89 + 90 + 91"))
  expect tab.attribute(css(".site-border"), "d") == paths.border(ids_of("89 + 90"))
}
