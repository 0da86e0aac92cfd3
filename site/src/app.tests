import test_tabs { css, open_tab, wait }
import ./views/steps { open_with_three_finalists }

with test_tabs

test "the map draws every parcel and every building" {
  tab = open_tab("/")
  lots = tab.attribute(css(".map .lot-lines"), "d") else ""
  buildings = tab.attribute(css(".map .buildings"), "d") else ""
  expect lots.bytes.count(letter => letter == 'M') == 487
  expect buildings.bytes.count(letter => letter == 'M') == town.parcels.sum(it => it.buildings)
}

test "the widest searches still answer" {
  tab = open_tab("/")
  tab.click("High")
  expect tab.is_visible("35 sites in 5 locations")
  tab.type("Frontage slider", "0")
  tab.type("Acres slider", "4")
  expect tab.is_visible("778 sites in 62 locations")
  tab.type("Acres slider", "3")
  expect tab.is_visible("970 sites in 76 locations")
}

test "every screen fits a phone, where the needs are behind a button" {
  set_time_limit(120s)
  tab = open_with_three_finalists()
  tab.resize(390, 800)
  expect not tab.is_visible("Usable acres")
  tab.click("Needs: 5.00 ac, 400 ft, up to 2 owners")
  expect tab.is_visible("Usable acres")
  for screen in ["Map", "Parcels", "Finalists (3)"] {
    tab.click(css("[role=tab]", text: screen))
    expect not tab.overflows_horizontally(css("html"))
  }
}

test "on a phone, a location that's opened from far down the list isn't hidden by the map" {
  tab = open_tab("/")
  tab.resize(390, 700)
  tab.click(css(".place", showing: "Main St & Hazel Ave"))
  wait(1s)
  map = tab.bounding_box(css(".map"))
  expect tab.bounding_box("All locations").y >= map.y + map.height
}
