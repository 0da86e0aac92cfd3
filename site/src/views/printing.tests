// The Finalists tab on paper. A test has the print styles, but isn't split into sheets.
import random
import test_tabs { BrowserTab, css, open_tab }
import ../rules/search
import ../state/criteria { School }
import ../town/town
import ./steps {
  enter, headline, is_within, offers, open_with_three_finalists, set_aside, show, star,
  star_every_site, store_groups, store_needs,
}

with test_tabs

fn print_on_letter(tab: BrowserTab) {
  tab.resize(816, 1056)
  tab.set_printing(true)
}

// Paper doesn't scroll, so a part is cut off if it's outside any box that's round it.
fn count_printed(tab: BrowserTab, selector: Str) -> Int {
  if tab.texts(css(selector)).is_empty() { return 0 }
  around =
    tab.bounding_boxes(css("body :has({selector}):is(.app, main, .panel, .screen, .data-table)"))
  tab.bounding_boxes(css(selector)).count(part => around.all(box => is_within(part, box)))
}

test "three finalists are printed with the needs, their rows and their plans" {
  set_time_limit(120s)
  tab = open_with_three_finalists()
  print_on_letter(tab)
  expect tab.is_visible("Needs: 5.00 ac, 400 ft, up to 2 owners")
  expect count_printed(tab, "tbody tr") == 3 and count_printed(tab, "article") == 3
}

test "all 33 sites are printed, and so are those that are set aside" {
  set_time_limit(180s)
  tab = open_with_three_finalists()
  show(tab, "Map")
  _ = star_every_site(tab)
  show(tab, "Finalists (33)")
  print_on_letter(tab)
  expect count_printed(tab, "tbody tr") == 33 and count_printed(tab, "article") == 33

  tab.set_printing(false)
  tab.resize(1280, 800)
  enter(tab, "Usable acres", "5.50")
  print_on_letter(tab)
  plans = count_printed(tab, "article")
  expect count_printed(tab, "tbody tr") == plans and count_printed(tab, ".list li") == 33 - plans
  expect tab.texts(css(".list :is(.finalist-letter, .reason)"))[..2]
    == ["C", "It's 0.08 ac too small."]
}

// The sheets are letter either way up, and A4, less their margins.
test "whatever the finalists and the sheet, all that the tab says is printed, and none is cut off" {
  set_time_limit(180s)
  (school, sheet) =
    each((School.elementary, (720, 960)), (School.middle, (960, 720)), (School.high, (698, 1026)))
  var rng = random.new(sheet.0), needs = school.needs()
  groups =
    search.find_sites(town.parcels, needs).filter(_ => rng.chance(0.6)).map(it => it.sorted())

  // These set some of them aside.
  needs.in_one_piece = school == :middle
  needs.ruled_out = [groups[0][0]]
  tab = open_tab("/")
  store_needs(tab, needs)
  store_groups(tab, groups)
  show(tab, "Finalists ({groups.size})")
  words = css(".about > :not(footer), .list li > :not(button)")
  on_screen = tab.texts(words)
  (plans, listed) = (tab.count(css("article")), tab.count(css(".list li")))
  expect plans > 0 and listed > 0 and plans + listed == groups.size

  tab.resize(sheet.0, sheet.1)
  tab.set_printing(true)
  expect tab.texts(words) == on_screen
  expect count_printed(tab, "td") == 6 * plans and count_printed(tab, ".plan") == plans
  expect count_printed(tab, ".about") == plans and count_printed(tab, ".list li") == listed
  for part in ["html", ".screen", ".data-table"] {
    expect not tab.overflows_horizontally(css(part))
  }
}

test "the printout has all of the needs in words, and the screen's controls and notices stay off it" {
  set_time_limit(120s)
  tab = open_with_three_finalists()
  tab.click("In one piece")
  tab.click("Farm")
  tab.click("Show A on the map")
  tab.click(css(".members b", text: "90"))
  tab.click("Rule out")
  show(tab, "Finalists (3)")
  tab.click("Remove B")
  (needs, controls) = (css(".printed-needs p"), css("button:not(th button), input, .toast"))
  expect tab.texts(needs).is_empty() and tab.is_visible(controls)
  print_on_letter(tab)
  expect tab.texts(needs) == [
    "Needs: 5.00 ac, 400 ft, up to 2 owners, in one piece",
    "Zoning: Residential, Civic, Farm",
    "Ruled out: 90",
  ]
  expect not tab.is_visible(controls)
}

test "with no zone allowed, the printout says so and has no plan, and the map offers four zones" {
  set_time_limit(120s)
  tab = open_tab("/")
  star(tab, "Orchard St & Dogwood Ave", "89 + 90")
  for zone in ["Residential", "Civic"] { tab.click(zone) }
  show(tab, "Finalists (1)")
  print_on_letter(tab)
  expect tab.is_visible("Zoning: none") and tab.count(css(".plan")) == 0
  expect count_printed(tab, ".list li") == 1
  expect set_aside(tab)
    == ["A", "Orchard St & Dogwood Ave, SE · Parcels 89 + 90 Its zoning isn't allowed."]

  tab.set_printing(false)
  show(tab, "Map")
  expect offers(tab)
    == ["Allow farm land", "Allow civic land", "Allow industrial land", "Allow residential land"]
  tab.click("Allow civic land")
  expect headline(tab) == "12 sites in 3 locations"
}
