import test_tabs { css, open_tab, wait }
import ./steps { open_location }

with test_tabs

test "a location lists its sites, and shows the best one's arithmetic" {
  tab = open_tab("/")
  open_location(tab, "Main St & Fir Ave")
  expect tab.texts(css(".choice strong")) == [
    "Parcels 261 + 262 + 263 + 264",
    "Parcels 260 + 261 + 264",
    "Parcels 260 + 261 + 262",
    "Parcels 260 + 261 + 263",
    "Parcels 260 + 262 + 263 + 264",
  ]
  expect tab.texts(css(".members button > :last-child"))
    == ["2.09 ac", "2.10 ac", "1.18 ac", "1.90 ac"]
  expect tab.texts(css(".ledger dt")) == ["All land", "Flood land", "Protected strips", "Usable"]
  expect tab.texts(css(".ledger dd")) == ["7.27 ac", "− 1.85 ac", "− 0.00 ac", "5.42 ac"]
  expect tab.texts(css(".facts")) == ["2 owners · 1,277 ft of street frontage"]
}

test "a site that stops qualifying gives way to one that does, and then the location closes" {
  tab = open_tab("/")
  tab.click(css(".pin", text: "1"))
  tab.click("At most 1 owner")
  expect tab.texts(css("#chosen strong")) == ["Parcels 90 + 91"]
  tab.click("Civic")
  tab.click("Civic")
  expect tab.is_visible("7 sites in 4 locations") and tab.count(css("#chosen")) == 0
}

test "on a phone, a location that's opened from far down the list isn't hidden by the map" {
  tab = open_tab("/")
  tab.resize(390, 700)
  open_location(tab, "Main St & Hazel Ave")
  wait(1s)
  map = tab.bounding_box(css(".map"))
  expect tab.bounding_box("All locations").y >= map.y + map.height
}
