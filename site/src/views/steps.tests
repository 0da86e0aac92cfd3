// Steps that several files' page tests take.
import test_tabs { BoundingBox, BrowserTab, css, open_tab }

pub fn on_map(number: Int) -> Text { css(".parcel-target:nth-of-type({number})") }

pub fn star(tab: BrowserTab, location: Str, parcels: Str) {
  tab.click(css(".place", showing: location))
  tab.click("Star Parcels {parcels}")
  tab.click("All locations")
}

// A has the lowest value, B the most land, and C is worse than A in every way.
pub fn open_with_three_finalists() -> BrowserTab {
  tab = open_tab("/")
  star(tab, "Orchard St & Dogwood Ave", "89 + 90")
  star(tab, "Willow St & Grove Ave", "463 + 466 + 467")
  star(tab, "Main St & Fir Ave", "261 + 262 + 263 + 264")
  tab.click("Finalists (3)")
  tab
}

pub fn headline(tab: BrowserTab) -> Text { tab.texts(css(".results h2")).join("") }

pub fn enter(tab: BrowserTab, field: Str, typed: Str) {
  tab.type(field, typed)
  tab.press("enter")
}

// Opens the location that has this site, if it's listed, and chooses the site.
pub fn choose(tab: BrowserTab, parcels: Str) -> Bool {
  if tab.is_visible("All locations") { tab.click("All locations") }
  for place in 1..=tab.count(css(".place")) {
    tab.click(css("li:nth-child({place}) > .place"))
    if tab.texts(css(".choice strong")).find("Parcels {parcels}") is some(row) {
      tab.click(css(".choice:nth-child({row + 1}) > .plain"))
      return true
    }

    tab.click("All locations")
  }

  false
}

pub fn star_site(tab: BrowserTab, parcels: Str) {
  expect choose(tab, parcels)
  tab.click("Star Parcels {parcels}")
  tab.click("All locations")
}

pub fn offers(tab: BrowserTab) -> List<Text> { tab.texts(css(".offers button")) }

// The first click on a parcel of a site opens its location, which this closes again.
pub fn open_card(tab: BrowserTab, number: Int) {
  for _ in 0..2 { tab.fire_event(on_map(number), "click") }
  expect tab.attribute(css(".parcel-card"), "aria-label") == "Parcel {number}"
}

pub fn is_within(inner: BoundingBox, outer: BoundingBox) -> Bool {
  outer.x <= inner.x + 0.5
    and outer.y <= inner.y + 0.5
    and inner.x + inner.width <= outer.x + outer.width + 0.5
    and inner.y + inner.height <= outer.y + outer.height + 0.5
}
