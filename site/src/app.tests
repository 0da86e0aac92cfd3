import json
import test_tabs { BrowserTab, css, open_tab, wait }
import ./land/parcel { Acres }
import ./map/paths
import ./rules/groups { Needs }
import ./town/terrain
import ./views/steps {
  ids_of, on_map, open_location, open_with_three_finalists, show, store_finalists, store_needs,
  stored_needs,
}

with test_tabs

test "the map draws every parcel and every building" {
  tab = open_tab("/")
  lots = tab.attribute(css(".map .lot-lines"), "d") else ""
  buildings = tab.attribute(css(".map .buildings"), "d") else ""
  expect lots.bytes.count(letter => letter == 'M') == 487
  expect buildings.bytes.count(letter => letter == 'M') == town.parcels.sum(it => it.buildings)
}

test "the map draws the flood land and every strip that's subtracted" {
  tab = open_tab("/")
  expect tab.attribute(css(".map .flood"), "d") == paths.polygon(terrain.flood_plain().outline())
  expect tab.count(css(".map .strip")) == town.plat.strips.size
  for strip in town.plat.strips {
    expect tab.count(css(".map .strip[d='{paths.polygon(strip.outline())}']")) == 1
  }
}

test "the widest searches still answer" {
  tab = open_tab("/")
  tab.click("High")
  expect tab.is_visible("35 sites in 5 locations")
  tab.type("Frontage slider", "0")
  tab.type("Acres slider", "4")
  expect tab.is_visible("778 sites in 62 locations")
  tab.type("Acres slider", "3")
  expect tab.is_visible("970 sites in 76 locations")
}

test "every screen fits a phone, where the needs are behind a button" {
  set_time_limit(120s)
  tab = open_with_three_finalists()
  tab.resize(390, 800)
  expect not tab.is_visible("Usable acres")
  tab.click("Needs: 5.00 ac, 400 ft, up to 2 owners")
  expect tab.is_visible("Usable acres")
  for screen in ["Map", "Parcels", "Finalists (3)"] {
    show(tab, screen)
    expect not tab.overflows_horizontally(css("html"))
  }
}

test "on a phone, a location that's opened from far down the list isn't hidden by the map" {
  tab = open_tab("/")
  tab.resize(390, 700)
  open_location(tab, "Main St & Hazel Ave")
  wait(1s)
  map = tab.bounding_box(css(".map"))
  expect tab.bounding_box("All locations").y >= map.y + map.height
}

fn pixels_off_center(tab: BrowserTab, target: Str) -> F64 {
  (frame, shown) = (tab.bounding_box(css(".map")), tab.bounding_box(target))
  (shown.x + shown.width / 2.0 - frame.x - frame.width / 2.0).abs()
}

test "the town, and then a location, is in the middle of a tall map or a wide one" {
  set_time_limit(120s)
  tab = open_tab("/")
  for height in [1000, 600] {
    tab.resize(1600, height)
    wait(1s)
    expect pixels_off_center(tab, css(".town")) < 1.0
    tab.click(css(".pin", text: "1"))
    wait(1s)
    expect pixels_off_center(tab, css(".zone + .candidate")) < 1.0
    tab.click("All locations")
  }
}

test "dragging the map doesn't open the parcel under the pointer, but a click does" {
  tab = open_tab("/")
  tab.click("Zoom in")
  for (end, opened) in [(380.0, 0), (300.0, 1)] {
    wait(1s)
    tab.point_at(css(".map"), 300.0, 200.0)
    tab.pointer_down()
    tab.point_at(css(".map"), end, 200.0)
    tab.pointer_up()
    expect tab.count(css(".parcel-card, #chosen")) == opened
  }
}

// Parcels 89 and 262 are ruled out. One finalist is a site of five acres, and one is set aside.
fn begin_with_choices(tab: BrowserTab, acres: Int, labels: [Str]) {
  needs = Needs {
    area: Acres.units(acres * 100),
    frontage: 400,
    zones: [:civic],
    max_owners: 1,
    ruled_out: ids_of("89 + 262"),
  }

  store_needs(tab, needs)
  store_finalists(tab, ["89 + 90", "90 + 91"], letters: "AB")
  tab.reload()
  for label in labels { tab.click(label) }
}

// The parcels that are no longer ruled out, and the finalists that have gone, by their numbers.
fn lost_choices(tab: BrowserTab) -> List<Text> {
  needs = stored_needs(tab)
  finalists = tab.stored(:local, "finalists") else ""
  (parcels, sites): (List<Text>, List<Text>) = (["89", "262"], ["89 + 90", "90 + 91"])
  parcels.filter(it => not needs.ruled_out.has(ids_of(it)[0]))
    + sites.filter(it => not finalists.contains(json.encode(ids_of(it))))
}

test "whatever a control takes from the planner's choices, Undo or a second press brings back" {
  set_time_limit(180s)
  (acres, labels): (Int, List<Text>) = each(
    (5, []),
    (6, []),
    (5, ["Finalists (2)"]),
    (5, ["Finalists (2)", "Show B on the map", on_map(89)]),
  )
  tab = open_tab("/")
  var taken = 0
  for tab_presses in 1..99 {
    begin_with_choices(tab, acres, labels)
    tab.focus(css(".panel"))
    for _ in 0..tab_presses { tab.press("tab") }
    if tab.count(css("main :focus")) == 0 { break }
    finalists = tab.stored(:local, "finalists")
    tab.press("enter")
    lost = lost_choices(tab)
    if lost.is_empty() { continue }

    taken += 1
    if tab.is_visible("Undo") {
      // With several notices showing, this is how the planner knows which to press.
      for name in lost { expect tab.has_text(css(".toast"), name) }
      tab.click("Undo")
    } else {
      // A second press can rule a parcel out again, but it can't give a finalist its letter back.
      expect tab.stored(:local, "finalists") == finalists
      tab.press("enter")
    }

    expect lost_choices(tab).is_empty() and tab.stored(:local, "finalists") == finalists
  }

  expect taken > 0
}

test "random steps never break the page" {
  set_time_limit(180s)
  open_with_three_finalists().run_random_steps(60)
}
