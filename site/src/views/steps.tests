// Steps that several files' page tests take.
import csv
import json
import test_tabs { BoundingBox, BrowserTab, TestFile, css, open_blank_tab, open_tab, wait }
import ../land/parcel { ParcelId }
import ../rules/groups { Group, Needs }

pub type Pointer = mouse | finger

// It draws few frames, so that a test in Chromium needn't wait for the map's flights.
pub fn open_for(pointer: Pointer, window: (Int, Int)? = none) -> BrowserTab {
  tab = open_blank_tab()
  if pointer == :finger { tab.add_touch_screen() }
  if window is some((width, height)) { tab.resize(width, height) }
  tab.visit("/")
  tab.set_frame_rate(10)
  tab
}

// The rows that `open_with_three_finalists` and `star_a_fourth` make, as `compared` reads them.
pub const row_a = "A Parcels 89 + 90"
pub const row_b = "B Parcels 463 + 466 + 467"
pub const row_c = "C Parcels 261 + 262 + 263 + 264"
pub const row_d = "D Parcels 36 + 37 + 41 + 42"

// A has the lowest value, B the most land, and C is worse than A in every way.
pub fn open_with_three_finalists() -> BrowserTab {
  tab = open_tab("/")
  star(tab, "Orchard St & Dogwood Ave", "89 + 90")
  star(tab, "Willow St & Grove Ave", "463 + 466 + 467")
  star(tab, "Main St & Fir Ave", "261 + 262 + 263 + 264")
  show(tab, "Finalists (3)")
  tab
}

pub fn star_a_fourth(tab: BrowserTab) {
  show(tab, "Map")
  star(tab, "Ridge Rd & Grove Ave", "36 + 37 + 41 + 42")
}

// "Finalists" will do for that tab, but "Finalists (3)" checks its count too.
pub fn show(tab: BrowserTab, screen: Str) { tab.click(css("[role=tab]", showing: screen)) }

pub fn enter(tab: BrowserTab, field: Str, typed: Str) {
  tab.type(field, typed)
  tab.press("enter")
}

pub fn search_parcels(tab: BrowserTab, words: Str) {
  show(tab, "Parcels")
  tab.type("Search", words)
  wait(1s)
}

pub fn on_map(number: Int) -> Text { css(".parcel-target:nth-of-type({number})") }

pub fn open_location(tab: BrowserTab, name: Str) { tab.click(css(".location", showing: name)) }

pub fn open_nth_location(tab: BrowserTab, number: Int) {
  tab.click(css("li:nth-child({number}) > .location"))
}

// Opens the location that has this site, if it's listed, and chooses the site.
pub fn choose(tab: BrowserTab, parcels: Str) -> Bool {
  if tab.is_visible("All locations") { tab.click("All locations") }
  for number in 1..=tab.count(css(".location")) {
    open_nth_location(tab, number)
    if tab.texts(css(".choice strong")).find("Parcels {parcels}") is some(row) {
      tab.click(css(".choice:nth-child({row + 1}) > .plain"))
      return true
    }

    tab.click("All locations")
  }

  false
}

// The first click on a parcel of a site opens its location, which this closes again.
pub fn open_card(tab: BrowserTab, number: Int) {
  for _ in 0..2 { tab.fire_event(on_map(number), "click") }
  expect tab.attribute(css(".parcel-card"), "aria-label") == "Parcel {number}"
}

pub fn correct(tab: BrowserTab, number: Int, name: Str) {
  open_card(tab, number)
  enter(tab, "Owner", name)
}

pub fn star(tab: BrowserTab, location: Str, parcels: Str) {
  open_location(tab, location)
  tab.click("Star Parcels {parcels}")
  tab.click("All locations")
}

// Stars each site that isn't a finalist yet, and returns the name of each one's location.
pub fn star_every_site(tab: BrowserTab) -> List<Text> {
  var names = List<Text>()
  lit = css(".star[aria-pressed=true]")
  for index, name in tab.texts(css(".location strong")) {
    open_nth_location(tab, index + 1)
    for row in 1..=tab.count(css(".choice")) {
      (button, before) = (css(".choice:nth-child({row}) .star"), tab.count(lit))
      if tab.attribute(button, "aria-pressed") == "true" { continue }
      tab.click(button)
      expect tab.count(lit) == before + 1
      names.push(name)
    }

    tab.click("All locations")
  }

  names
}

// Tests name parcels as the page does, as in "89 + 90". Their ids are one less.
pub fn ids_of(parcels: Str) -> Group {
  if parcels.is_empty() { return [] }
  parcels.split('+')
    .list()
    .map(it => ParcelId((it.trim().to_int() else panic("it's a number")) - 1))
}

// With no letters, it's what a page from before there were letters saved.
pub fn store_finalists(tab: BrowserTab, sites: [Text], letters: Str = "") {
  store_groups(tab, sites.map(parcels => ids_of(parcels)), letters: letters)
}

pub fn store_groups(tab: BrowserTab, groups: List<Group>, letters: Str = "") {
  numbers = letters.bytes.map(letter => Int(letter - 'A') + 1)
  lettering = match numbers.max() {
    some(highest) => ",\"letters\":{json.encode(numbers)},\"highest\":{highest}"
    none => ""
  }

  tab.store(:local, "finalists", "\{\"groups\":{json.encode(groups)}{lettering}}")
}

pub fn store_needs(tab: BrowserTab, needs: Needs) { tab.store(:local, "needs", json.encode(needs)) }

pub fn stored_needs(tab: BrowserTab) -> Needs {
  json.decode<Needs>(tab.stored(:local, "needs") else "")
}

pub fn download_file(tab: BrowserTab) -> TestFile {
  before = tab.downloads().size
  tab.click("Download as CSV")
  tab.downloads()[before]
}

// The first row has the headings.
pub fn rows_of(file: TestFile) -> List<List<Text>> { csv.rows(file.text(), ',') }

// The letter and the parcels of each row in the table of finalists.
pub fn compared(tab: BrowserTab) -> List<Text> {
  show(tab, "Finalists")
  (letters, parcels) = (tab.texts(css("td .finalist-letter")), tab.texts(css("td .name .muted")))
  List.filled_by(letters.size, i => "{letters[i]} {parcels[i]}")
}

// The number and the owner of each row that the Parcels tab finds.
pub fn owners_found(tab: BrowserTab, words: Str) -> List<Text> {
  search_parcels(tab, words)
  tab.texts(css("tbody td:is(:nth-child(1), :nth-child(3))")).chunks(2).map(row => row.join(" "))
}

pub fn headline(tab: BrowserTab) -> Text { tab.texts(css(".results h2")).join("") }
pub fn offers(tab: BrowserTab) -> List<Text> { tab.texts(css(".offers button")) }

// What the list of locations says of ruled-out parcels and corrected owners.
pub fn remarks(tab: BrowserTab) -> List<Text> { tab.texts(css(".results header > p")) }

// Each finalist that's set aside, as its letter, its name and parcels, and its reason.
pub fn set_aside(tab: BrowserTab) -> List<Text> { tab.texts(css(".list li > :not(button)")) }

// The newest is first.
pub fn notices(tab: BrowserTab) -> List<Text> { tab.texts(css(".toast > :first-child")) }

pub fn is_within(inner: BoundingBox, outer: BoundingBox) -> Bool {
  outer.x <= inner.x + 0.5
    and outer.y <= inner.y + 0.5
    and inner.x + inner.width <= outer.x + outer.width + 0.5
    and inner.y + inner.height <= outer.y + outer.height + 0.5
}
