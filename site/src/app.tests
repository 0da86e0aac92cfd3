// What has to hold of the whole page. Each subject's tests are in views/ or map/.
import json
import test_tabs { BrowserTab, css, open_tab }
import ./land/parcel { Acres }
import ./rules/groups { Needs }
import ./views/steps {
  compared, enter, headline, ids_of, on_map, open_nth_location, open_with_three_finalists, row_a,
  row_b, show, store_finalists, store_needs, stored_needs,
}

with test_tabs

test "the example in README.md runs as it's shown" {
  set_time_limit(120s)
  tab = open_tab("/")
  expect headline(tab) == "33 sites in 9 locations"
  enter(tab, "Usable acres", "5.50")
  expect headline(tab) == "23 sites in 6 locations"
  open_nth_location(tab, 1)
  expect headline(tab) == "1 Orchard St & Dogwood Ave, SE" and tab.count(css(".choice")) == 3
  for control in ["Star Parcels 89 + 90", "All locations"] { tab.click(control) }
  open_nth_location(tab, 2)
  expect headline(tab) == "2 Willow St & Grove Ave, SW"
  tab.click("Star Parcels 463 + 466 + 467")
  expect compared(tab) == [row_a, row_b]
  expect tab.texts(css("td:not(:first-child)")).join("|")
    == "5.52 ac|0|$506,000|2|1,704 ft|6.38 ac|1|$1,304,000|1|1,968 ft"
  expect tab.texts(css(".best")) == ["0", "$506,000", "6.38 ac"]
  expect tab.texts(css("article:nth-child(2) :is(dd, .in-pieces)"))
    == ["7.30 ac", "− 0.00 ac", "− 0.92 ac", "6.38 ac", "In 2 pieces, the largest 3.47 ac"]
}

test "every screen fits a phone, where the needs are behind a button" {
  set_time_limit(120s)
  tab = open_with_three_finalists()
  tab.resize(390, 800)
  expect not tab.is_visible("Usable acres")
  tab.click("Needs: 5.00 ac, 400 ft, up to 2 owners")
  expect tab.is_visible("Usable acres")
  for screen in ["Map", "Parcels", "Finalists (3)"] {
    show(tab, screen)
    expect not tab.overflows_horizontally(css("html"))
  }
}

// Parcels 89 and 262 are ruled out. One finalist is a site of five acres, and one is set aside.
fn begin_with_choices(tab: BrowserTab, acres: Int, labels: [Str]) {
  needs = Needs {
    area: Acres.units(acres * 100),
    frontage: 400,
    zones: [:civic],
    max_owners: 1,
    ruled_out: ids_of("89 + 262"),
  }

  store_needs(tab, needs)
  store_finalists(tab, ["89 + 90", "90 + 91"], letters: "AB")
  tab.reload()
  for label in labels { tab.click(label) }
}

// The parcels that are no longer ruled out, and the finalists that have gone, by their numbers.
fn lost_choices(tab: BrowserTab) -> List<Text> {
  needs = stored_needs(tab)
  finalists = tab.stored(:local, "finalists") else ""
  (parcels, sites): (List<Text>, List<Text>) = (["89", "262"], ["89 + 90", "90 + 91"])
  parcels.filter(it => not needs.ruled_out.has(ids_of(it)[0]))
    + sites.filter(it => not finalists.contains(json.encode(ids_of(it))))
}

test "whatever a control takes from the planner's choices, Undo or a second press brings back" {
  set_time_limit(180s)
  (acres, labels): (Int, List<Text>) = each(
    (5, []),
    (6, []),
    (5, ["Finalists (2)"]),
    (5, ["Finalists (2)", "Show B on the map", on_map(89)]),
  )
  tab = open_tab("/")
  var taken = 0
  for tab_presses in 1..99 {
    begin_with_choices(tab, acres, labels)
    tab.focus(css(".panel"))
    for _ in 0..tab_presses { tab.press("tab") }
    if tab.count(css("main :focus")) == 0 { break }
    finalists = tab.stored(:local, "finalists")
    tab.press("enter")
    lost = lost_choices(tab)
    if lost.is_empty() { continue }

    taken += 1
    if tab.is_visible("Undo") {
      // With several notices showing, this is how the planner knows which to press.
      for name in lost { expect tab.has_text(css(".toast"), name) }
      tab.click("Undo")
    } else {
      // A second press can rule a parcel out again, but it can't give a finalist its letter back.
      expect tab.stored(:local, "finalists") == finalists
      tab.press("enter")
    }

    expect lost_choices(tab).is_empty() and tab.stored(:local, "finalists") == finalists
  }

  expect taken > 0
}

test "random steps never break the page" {
  set_time_limit(180s)
  open_with_three_finalists().run_random_steps(60)
}
