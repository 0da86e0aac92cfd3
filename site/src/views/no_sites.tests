import test_tabs { css, open_tab }

with test_tabs

test "with no sites, the page offers the least that would find one" {
  tab = open_tab("/")
  tab.type("Acres slider", "9")
  expect tab.count(css(".pin")) == 0
  expect tab.texts(css(".offers button")) == ["Settle for 8.62 acres", "Allow farm land"]
  tab.click("Settle for 8.62 acres")
  expect tab.is_visible("1 site in 1 location") and tab.value("Usable acres") == "8.62"
}

test "when no one concession is enough, there's still a way back" {
  tab = open_tab("/")
  tab.type("Acres slider", "20")
  tab.type("Frontage slider", "3000")
  tab.click("Start from an elementary school")
  expect tab.is_visible("33 sites in 9 locations")
}

// No three parcels have more than 2,482 ft.
test "the frontage that's offered is the most that any group has, even a group of four" {
  tab = open_tab("/")
  tab.type("Frontage slider", "3000")
  tab.click("Settle for 2,527 ft of frontage")
  expect tab.is_visible("1 site in 1 location") and tab.value("Feet of frontage") == "2527"
}
