// What the map draws, where it goes, and what a click on it opens.
import test_tabs { BrowserTab, css, open_tab, wait }
import ../town/terrain
import ../town/town
import ./paths
import ../views/steps { ids_of, on_map, open_location }

with test_tabs

test "the map draws every parcel and every building" {
  tab = open_tab("/")
  lots = tab.attribute(css(".map .lot-lines"), "d") else ""
  buildings = tab.attribute(css(".map .buildings"), "d") else ""
  expect lots.bytes.count(letter => letter == 'M') == 487
  expect buildings.bytes.count(letter => letter == 'M') == town.parcels.sum(it => it.buildings)
}

test "the map draws the flood land and every strip that's subtracted" {
  tab = open_tab("/")
  expect tab.attribute(css(".map .flood"), "d") == paths.polygon(terrain.flood_plain().outline())
  expect tab.count(css(".map .strip")) == town.plat.strips.size
  for strip in town.plat.strips {
    expect tab.count(css(".map .strip[d='{paths.polygon(strip.outline())}']")) == 1
  }
}

test "the map draws the site that's chosen, and outlines the one that's pointed at" {
  tab = open_tab("/")
  tab.click(css(".pin", text: "1"))
  expect tab.attribute(css(".displaced"), "d") == ""
  tab.hover(css(".choice > .plain", showing: "Parcels 89 + 91"))
  expect tab.attribute(css(".pointed"), "d") == paths.border(ids_of("89 + 91"))
  tab.click(css(".choice > .plain", showing: "Parcels 89 + 91"))
  expect tab.attribute(css(".site-fill"), "d") == paths.lots(ids_of("89 + 91"))
  expect tab.attribute(css(".displaced"), "d") == paths.polygons(town.plat.plots[90].buildings)
  expect tab.texts(css(".parcel-number")) == ["89", "90", "91"]
}

test "the map outlines all of a location and its chosen site, and a row only while it's pointed at" {
  tab = open_tab("/")
  tab.hover(css(".location", showing: "Orchard St & Dogwood Ave"))
  expect tab.attribute(css(".pointed"), "d") == paths.border(ids_of("89 + 90 + 91"))
  tab.hover(css("h1"))
  expect tab.attribute(css(".pointed"), "d") == ""
  tab.click(css(".pin", text: "1"))
  expect tab.attribute(css(".ruled-out + .border"), "d") == paths.border(ids_of("89 + 90 + 91"))
  expect tab.attribute(css(".site-border"), "d") == paths.border(ids_of("89 + 90"))
}

fn pixels_off_center(tab: BrowserTab, target: Str) -> F64 {
  (frame, shown) = (tab.bounding_box(css(".map")), tab.bounding_box(target))
  (shown.x + shown.width / 2.0 - frame.x - frame.width / 2.0).abs()
}

test "the town, and then a location, is in the middle of a tall map or a wide one" {
  set_time_limit(120s)
  tab = open_tab("/")
  for height in [1000, 600] {
    tab.resize(1600, height)
    wait(1s)
    expect pixels_off_center(tab, css(".town")) < 1.0
    tab.click(css(".pin", text: "1"))
    wait(1s)
    expect pixels_off_center(tab, css(".zone + .candidate")) < 1.0
    tab.click("All locations")
  }
}

test "the map flies to a location, and back even if the flight is cut short" {
  tab = open_tab("/")
  whole = tab.bounding_box(css(".map .streets"))
  tab.click(css(".pin", text: "1"))
  wait(1s)
  (frame, site) = (tab.bounding_box(css(".map")), tab.bounding_box(css(".site-fill")))
  expect site.width > frame.width / 5.0
  expect frame.x < site.x and site.x + site.width < frame.x + frame.width
  expect frame.y < site.y and site.y + site.height < frame.y + frame.height

  tab.click("All locations")
  open_location(tab, "Main St & Fir Ave")
  wait(200ms)
  tab.click("All locations")
  wait(1s)
  expect tab.bounding_box(css(".map .streets")) == whole
}

test "a click on a gold parcel opens the best site that uses it, and Escape goes back a step" {
  tab = open_tab("/")
  tab.click(on_map(91))
  expect tab.texts(css("#chosen strong")) == ["Parcels 89 + 91"]
  tab.click(on_map(91))
  expect tab.is_visible("Part of 2 sites")
  tab.press("escape")
  expect tab.count(css(".parcel-card")) == 0 and tab.is_visible("All locations")
  tab.press("escape")
  expect tab.is_visible("33 sites in 9 locations")
}

test "dragging the map doesn't open the parcel under the pointer, but a click does" {
  tab = open_tab("/")
  tab.click("Zoom in")
  for (end, opened) in [(380.0, 0), (300.0, 1)] {
    wait(1s)
    tab.point_at(css(".map"), 300.0, 200.0)
    tab.pointer_down()
    tab.point_at(css(".map"), end, 200.0)
    tab.pointer_up()
    expect tab.count(css(".parcel-card, #chosen")) == opened
  }
}
