import test_tabs { css, open_tab, wait }
import ../map/paths
import ./steps { ids_of, search_parcels, show }

with test_tabs

test "a parcel's row follows the needs, and leads to the map and back" {
  tab = open_tab("/")
  search_parcels(tab, "394 Elm Ave")
  expect tab.texts(css("tbody td")).join("|")
    == "262|394 Elm Ave|Tansy County|Civic|2.10|1.01|193 ft|0|$134,000|Part of a group"
  tab.click(css(".zoning .zone-civic input"))
  expect tab.texts(css("tbody td:last-child")) == ["Its zoning isn't allowed"]

  tab.click("394 Elm Ave")
  expect tab.is_visible("Parcel 262, 394 Elm Ave")
  expect tab.attribute(css(".inspected"), "d") == paths.lots(ids_of("262"))
  show(tab, "Parcels")
  expect tab.value("Search") == "394 Elm Ave"
}

test "the table filters by zone, and sorts by a figure" {
  set_time_limit(120s)
  tab = open_tab("/")
  show(tab, "Parcels")
  tab.click("Filter by Zone")
  tab.click(css("[popover] label", showing: "Civic"))
  tab.click("Frontage")
  civic = town.ids.filter(id => town.parcels[id].deed.zone == :civic)
  expect civic.size == 13
  expect tab.texts(css("tbody td:first-child"))
    == civic.sorted_by(id => town.parcels[id].frontage).map(id => "{id + 1}")
}

test "a parcel is found by each of its cells, as that's written" {
  set_time_limit(120s)
  tab = open_tab("/")
  show(tab, "Parcels")
  for cell in tab.texts(css("tbody tr:first-child td")) {
    tab.type("Search", cell)
    wait(1s)
    expect tab.texts(css("tbody tr:first-child td:first-child")) == ["1"]
  }
}

test "a column that's hidden stays so after a look at the map" {
  set_time_limit(120s)
  tab = open_tab("/")
  show(tab, "Parcels")
  expect tab.texts(css("thead th")).has("Owner")
  tab.click("Columns")
  tab.click(css("[popover] label", showing: "Owner"))
  tab.press("escape")
  tab.click("106 Ridge Rd")
  show(tab, "Parcels")
  expect tab.texts(css("thead th"))[..3] == ["Parcel", "Address", "Zone"]
}
