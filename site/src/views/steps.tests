// Steps that several files' page tests take.
import test_tabs { BrowserTab, css, open_tab }

pub fn on_map(number: Int) -> Text { css(".parcel-target:nth-of-type({number})") }

pub fn star(tab: BrowserTab, location: Str, parcels: Str) {
  tab.click(css(".place", showing: location))
  tab.click("Star Parcels {parcels}")
  tab.click("All locations")
}

// A has the lowest value, B the most land, and C is worse than A in every way.
pub fn open_with_three_finalists() -> BrowserTab {
  tab = open_tab("/")
  star(tab, "Orchard St & Dogwood Ave", "89 + 90")
  star(tab, "Willow St & Grove Ave", "463 + 466 + 467")
  star(tab, "Main St & Fir Ave", "261 + 262 + 263 + 264")
  tab.click("Finalists (3)")
  tab
}
