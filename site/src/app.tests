import test_tabs { css, open_tab }

with test_tabs

test "the map draws every parcel and every building" {
  tab = open_tab("/")
  lots = tab.attribute(css(".map .lot-lines"), "d") else ""
  buildings = tab.attribute(css(".map .buildings"), "d") else ""
  expect lots.bytes.count(letter => letter == 'M') == 487
  expect buildings.bytes.count(letter => letter == 'M') == town.parcels.sum(it => it.buildings)
}

test "the widest searches still answer" {
  tab = open_tab("/")
  tab.click("High")
  expect tab.is_visible("35 sites in 5 locations")
  tab.type("Frontage slider", "0")
  tab.type("Acres slider", "4")
  expect tab.is_visible("778 sites in 62 locations")
  tab.type("Acres slider", "3")
  expect tab.is_visible("970 sites in 76 locations")
}
