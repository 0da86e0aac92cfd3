// Land in one piece, from the checkbox to the file. The expected figures are the planner's own.
import test_tabs { css, open_tab }
import ./steps { star }

with test_tabs

test "a site that's in pieces says so under its subtraction, on the map and on its plan" {
  tab = open_tab("/")
  tab.click(css(".place", showing: "Willow St & Grove Ave"))
  expect tab.texts(css("#chosen :is(strong, .usable dd, .ledger + p)"))
    == ["Parcels 463 + 464 + 466", "5.57 ac", "In 2 pieces, the largest 3.23 ac"]
  tab.click("All locations")
  tab.click(css(".place", showing: "Orchard St & Dogwood Ave"))
  expect tab.texts(css("#chosen :is(strong, .in-pieces)")) == ["Parcels 89 + 90"]
  tab.click("Star Parcels 89 + 90")
  tab.click("All locations")
  star(tab, "Willow St & Grove Ave", "463 + 466 + 467")
  tab.click("Finalists (2)")
  expect tab.texts(css("article :is(.finalist-letter, .in-pieces)"))
    == ["A", "B", "In 2 pieces, the largest 3.47 ac"]
}
