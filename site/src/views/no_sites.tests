import test_tabs { css, open_tab }
import ./steps { enter, offers }

with test_tabs

test "with no sites, the page offers the least that would find one" {
  tab = open_tab("/")
  tab.type("Acres slider", "9")
  expect tab.count(css(".pin")) == 0
  expect offers(tab) == ["Settle for 8.62 acres", "Allow farm land"]
  tab.click("Settle for 8.62 acres")
  expect tab.is_visible("1 site in 1 location") and tab.value("Usable acres") == "8.62"
}

test "when no one concession is enough, there's still a way back" {
  tab = open_tab("/")
  tab.type("Acres slider", "20")
  tab.type("Frontage slider", "3000")
  tab.click("Start from an elementary school")
  expect tab.is_visible("33 sites in 9 locations")
}

// No three parcels have more than 2,482 ft.
test "the frontage that's offered is the most that any group has, even a group of four" {
  tab = open_tab("/")
  tab.type("Frontage slider", "3000")
  tab.click("Settle for 2,527 ft of frontage")
  expect tab.is_visible("1 site in 1 location") and tab.value("Feet of frontage") == "2527"
}

test "each offer finds a site, and changes only the need that it names" {
  set_time_limit(120s)
  (offer, acres, owners, is_farm_allowed) = each(
    ("Settle for 7.93 acres", "7.93", "At most 1 owner", false),
    ("Deal with 2 owners", "8.00", "At most 2 owners", false),
    ("Allow farm land", "8.00", "At most 1 owner", true),
  )
  tab = open_tab("/")
  tab.click("At most 1 owner")
  tab.type("Acres slider", "8")
  tab.click(offer)
  expect tab.count(css(".location")) > 0
  expect tab.value("Usable acres") == acres and tab.value("Feet of frontage") == "400"
  expect tab.attribute(owners, "aria-pressed") == "true"
  expect tab.is_checked("Farm") == is_farm_allowed and tab.is_checked("Civic")
}

test "ruling out a parcel of the only site leads to an offer to allow it" {
  tab = open_tab("/")
  tab.type("Acres slider", "9")
  tab.click("Settle for 8.62 acres")
  tab.click(css(".location"))
  tab.click(css(".members li:first-child button"))
  tab.click("Rule out")
  tab.click("Allow the parcels that are ruled out")
  expect tab.is_visible("1 site in 1 location")
}

test "the largest needs that can be typed get the same offers" {
  (field, typed, offer) = each(
    ("Usable acres", "92233720368547758.07", "Settle for 8.62 acres"),
    ("Feet of frontage", "9223372036854775807", "Settle for 2,527 ft of frontage"),
  )
  tab = open_tab("/")
  enter(tab, field, typed)
  expect offers(tab) == [offer]
}
