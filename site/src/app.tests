import test_tabs { css, open_tab }

with test_tabs

test "the map draws every parcel and every building" {
  tab = open_tab("/")
  lots = tab.attribute(css(".map .lot-lines"), "d") else ""
  buildings = tab.attribute(css(".map .buildings"), "d") else ""
  expect lots.bytes.count(letter => letter == 'M') == 487
  expect buildings.bytes.count(letter => letter == 'M') == town.parcels.sum(it => it.buildings)
}
