import test_tabs { css, open_tab }
import ../map/paths
import ./steps {
  download_file, enter, headline, ids_of, on_map, open_with_three_finalists, rows_of, set_aside,
  show, star, star_every_site, store_finalists,
}

with test_tabs

test "each finalist has its plan and its arithmetic, even after a reload" {
  tab = open_with_three_finalists()
  tab.reload()
  show(tab, "Finalists (3)")
  expect tab.attribute(css("article:nth-child(2) .site-fill"), "d")
    == paths.lots(ids_of("463 + 466 + 467"))
  expect tab.texts(css("article:nth-child(2) dd"))
    == ["7.30 ac", "− 0.00 ac", "− 0.92 ac", "6.38 ac"]
  expect tab.texts(css(".owners"))[1..]
    == ["Owned by Tansy County", "Owned by Tansy County, Parks District"]
  tab.click("Show B on the map")
  expect tab.texts(css("#chosen strong")) == ["Parcels 463 + 466 + 467"]
}

test "a finalist has the name of the location that it was starred in" {
  tab = open_tab("/")
  star(tab, "Willow St & Grove Ave, SW", "463 + 464 + 466")
  show(tab, "Finalists (1)")
  expect tab.texts(css(".comparison .name strong")) == ["Willow St & Grove Ave, SW"]
}

test "a finalist is set aside while it isn't a site, and says why" {
  tab = open_with_three_finalists()
  tab.type("Acres slider", "5.5")
  expect tab.count(css(".plan")) == 2 and tab.texts(css(".reason")) == ["It's 0.08 ac too small."]
  tab.click("At most 1 owner")
  tab.type("Frontage slider", "1300")
  expect tab.texts(css(".reason")) == [
    "It has too many owners.",
    "It's 0.08 ac too small. It lacks 23 ft of frontage. It has too many owners.",
  ]
  tab.click("Elementary")
  tab.type("Acres slider", "3")
  expect tab.texts(css(".reason")) == List.filled(3, "A smaller part of it is enough.")
  tab.click("Elementary")
  expect tab.count(css(".plan")) == 3 and tab.count(css(".reason")) == 0
}

test "a finalist says when its zoning or a ruled-out parcel has set it aside" {
  tab = open_with_three_finalists()
  tab.click("Show A on the map")
  tab.click(css(".members button", showing: "406 Orchard St"))
  tab.click("Rule out")
  show(tab, "Finalists (3)")
  expect tab.texts(css(".reason")) == ["It has a parcel that's ruled out."]
  tab.click("Civic")
  expect tab.texts(css(".reason"))[1] == "Its zoning isn't allowed."
}

test "every plan has the scale that the largest site needs" {
  tab = open_tab("/")
  tab.click("Middle")
  store_finalists(tab, ["89 + 90 + 91", "4 + 7"])
  show(tab, "Finalists (2)")
  frames = [1, 2].map(n => tab.attribute(css("article:nth-child({n}) .plan"), "viewBox") else "")
  widest =
    max(site_plan.width_for([ids_of("89 + 90 + 91")]), site_plan.width_for([ids_of("4 + 7")]))
  expect frames.all(frame => frame.words().list()[2] == "{widest / 2 * 2}")
  (plans, sites) = (tab.bounding_boxes(css(".plan")), tab.bounding_boxes(css(".site-fill")))
  for i, plan in plans {
    expect sites[i].width < plan.width and sites[i].height < plan.height
  }
}

// The search doesn't always join a site's parcels in rising order, as a finalist has them.
test "every site that's listed can be a finalist, under its location's name" {
  set_time_limit(120s)
  tab = open_tab("/")
  names = star_every_site(tab)
  show(tab, "Finalists (33)")
  expect tab.count(css(".plan")) == 33 and tab.count(css(".reason")) == 0
  expect tab.texts(css(".comparison .name strong")) == names
  expect rows_of(download_file(tab))[1..].map(row => row[1]) == names
}

test "a finalist's name follows its location's, and is its own corner's while it's set aside" {
  set_time_limit(120s)
  tab = open_tab("/")
  star(tab, "Ridge Rd & Grove Ave", "36 + 37 + 41 + 42")
  show(tab, "Finalists (1)")
  for (owners, name) in [(2, "Ridge Rd & Grove Ave, SW"), (3, "Orchard St & Fir Ave, NE")] {
    tab.click("At most {owners} owners")
    expect tab.is_visible("Star another site to compare with this one.")
    expect tab.count(css(".best, [aria-label=Best]")) == 0
    expect tab.texts(css(".name :is(.finalist-letter, strong)")) == ["A", name]
    expect tab.texts(css("article h3")) == ["A {name}"]
    expect rows_of(download_file(tab))[1..].map(row => "{row[0]} {row[1]}") == ["A {name}"]
  }

  tab.click("At most 1 owner")
  expect set_aside(tab)
    == ["A", "Ridge Rd & Grove Ave, SW · Parcels 36 + 37 + 41 + 42 It has too many owners."]
}

// Before its parcels are rounded down, this group has 5.003 acres.
test "a finalist that's a hundredth of an acre short is set aside" {
  set_time_limit(120s)
  tab = open_tab("/")
  tab.click("At most 4 owners")
  enter(tab, "Usable acres", "4.99")
  expect headline(tab) == "281 sites in 22 locations"
  tab.fire_event(on_map(115), "click")
  tab.click("Star Parcels 115 + 117 + 119")
  tab.click("All locations")
  show(tab, "Finalists (1)")
  expect tab.texts(css("article .usable dd")) == ["4.99 ac"]
  enter(tab, "Usable acres", "5.00")
  expect tab.count(css("article")) == 0 and tab.texts(css(".reason")) == ["It's 0.01 ac too small."]
  show(tab, "Map")
  expect headline(tab) == "279 sites in 21 locations"
}
