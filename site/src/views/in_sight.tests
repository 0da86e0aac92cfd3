// That nothing hides a parcel whose card has just opened, or a pin, in any window.
import random
import test_tabs { BoundingBox, BrowserTab, css, open_tab, role, wait }
import ../map/paths
import ../town/town
import ./steps {
  Pointer, is_within, on_map, open_for, open_location, open_nth_location, search_parcels, show,
}

with test_tabs

// Once the map is at rest, all of the parcel and its card are in the window, and they're apart.
fn expect_in_sight(tab: BrowserTab, size: (Int, Int), number: Int) {
  wait(1s)
  expect tab.attribute(css(".inspected"), "d") == paths.lots([number - 1])
  window = BoundingBox { x: 0.0, y: 0.0, width: F64(size.0), height: F64(size.1) }
  (outline, card) = (tab.bounding_box(css(".inspected")), tab.bounding_box(css(".parcel-card")))
  expect not outline.overlaps(card)
  expect not outline.overlaps(tab.bounding_box(css(".zoomable-buttons")))
  expect is_within(outline, tab.bounding_box(css(".zoomable-frame")))
  expect is_within(outline, window) and is_within(card, window)
}

fn open_from_the_table(tab: BrowserTab, address: Str) {
  search_parcels(tab, address)
  tab.click(address)
}

test "a parcel that's clicked on the whole town's map is in sight" {
  tab = open_for(:mouse, window: (1280, 800))
  for number in [60, 130] {
    tab.click(on_map(number))
    expect_in_sight(tab, (1280, 800), number)
    tab.click("Close the parcel")
  }
}

test "a site's parcel, and then its neighbor, is in sight in a small window" {
  tab = open_for(:mouse, window: (850, 700))
  open_location(tab, "Orchard St & Dogwood Ave")
  tab.click(css(".members b", text: "90"))
  expect_in_sight(tab, (850, 700), 90)
  tab.click(role(:button, "Parcel 89"))
  expect_in_sight(tab, (850, 700), 89)
}

test "a site's parcel is in sight on a tablet" {
  tab = open_for(:mouse, window: (1024, 768))
  open_location(tab, "Chapel St & Alder Ave")
  tab.click(css(".members b", text: "138"))
  expect_in_sight(tab, (1024, 768), 138)
}

test "a parcel from the table is in sight on a phone" {
  tab = open_for(:mouse, window: (390, 800))
  open_from_the_table(tab, "910 Ridge Rd")
  expect_in_sight(tab, (390, 800), 60)
}

test "a parcel is brought into view, wherever the map was left" {
  tab = open_tab("/")
  for _ in 0..2 { tab.click("Zoom in") }
  show(tab, "Parcels")
  tab.click("106 Ridge Rd")
  wait(1s)
  outline = tab.bounding_box(css(".inspected"))
  expect outline.overlaps(tab.bounding_box(css(".map")))
  expect not outline.overlaps(tab.bounding_box(css(".parcel-card")))
}

test "the map can still be zoomed away from an open card's parcel, and stays where it's left" {
  tab = open_for(:mouse, window: (1280, 800))
  whole_town = tab.bounding_box(css(".town"))
  tab.double_click(on_map(60))
  expect_in_sight(tab, (1280, 800), 60)
  expect tab.bounding_box(css(".town")).width > 1.5 * whole_town.width
  tab.click("Show all")
  for _ in 0..2 { tab.click("Zoom in") }
  wait(2s)
  expect not tab.bounding_box(css(".inspected")).overlaps(tab.bounding_box(css(".map")))
}

test "a card that's opened in mid-flight, or outlasts its location's shape, keeps its parcel in sight" {
  tab = open_for(:mouse, window: (850, 700))
  open_location(tab, "Orchard St & Dogwood Ave")
  tab.fire_event(on_map(7), "click")
  expect_in_sight(tab, (850, 700), 7)
  before = tab.texts(css(".choice strong"))
  tab.click("At most 1 owner")
  expect tab.texts(css(".choice strong")) != before
  expect_in_sight(tab, (850, 700), 7)
}

// Zooms right in on somewhere else.
fn wander(tab: BrowserTab, edit rng: random.Rng) {
  frame = css(".zoomable-frame")
  for _ in 0..3 { tab.press_in(frame, "+") }
  for way in [["left", "right"][rng.below(2)], ["up", "down"][rng.below(2)]] {
    for _ in 0..3 { tab.press_in(frame, way) }
  }

  wait(1s)
}

// Presses one of the buttons that start with a parcel's number, and returns that.
fn press_any(tab: BrowserTab, buttons: Str, edit rng: random.Rng) -> Int {
  labels = tab.texts(css(buttons))
  label = labels[rng.below(labels.size)]
  tab.click(css(buttons, text: label))
  label.to_int() else panic("it's a number")
}

// The windows are a phone either way up, each side of where the layout changes, and odd shapes.
test "however a card is opened, in any window, wherever the map was left, its parcel is in sight" {
  set_time_limit(180s)
  size = each((390, 560), (667, 375), (831, 700), (832, 700), (844, 300), (900, 1400), (2200, 600))
  var rng = random.new(size.0)
  tab = open_for(:mouse, window: size)

  // On a phone, the unfolded needs push the map down the page.
  if tab.is_visible(css(".toggle")) { tab.click(css(".toggle")) }

  open_nth_location(tab, rng.between(1, 9))
  member = press_any(tab, ".members b", edit rng)
  expect_in_sight(tab, size, member)
  wander(tab, edit rng)
  tab.press_in(css(".members button", showing: town.parcels[member - 1].deed.address), "enter")
  expect_in_sight(tab, size, member)
  for _ in 0..2 {
    wander(tab, edit rng)
    expect_in_sight(tab, size, press_any(tab, ".neighbors button", edit rng))
  }

  // Farms are in no site, so a click opens their cards. Some are too large for the closest zoom.
  farms = town.ids.filter(id => town.parcels[id].deed.zone == :farm)
  clicked = farms[rng.below(farms.size)] + 1
  wander(tab, edit rng)
  tab.fire_event(on_map(clicked), "click")
  expect_in_sight(tab, size, clicked)
  for screen in ["Finalists (0)", "Map"] { show(tab, screen) }
  expect_in_sight(tab, size, clicked)

  listed = town.ids[rng.below(town.ids.size)]
  open_from_the_table(tab, town.parcels[listed].deed.address)
  expect_in_sight(tab, size, listed + 1)
}

test "on a phone, the zoom buttons don't cover a neighbor in the town's corner" {
  set_time_limit(120s)
  (first, neighbor) = each((474, 477), (485, 486))
  tab = open_for(:finger, window: (390, 800))
  tab.tap(on_map(first))
  tab.tap(role(:button, "Parcel {neighbor}"))
  expect_in_sight(tab, (390, 800), neighbor)
}

test "on a phone, a pin in the town's corner can be tapped" {
  set_time_limit(120s)
  tab = open_for(:finger, window: (390, 800))
  for target in [css(".toggle"), "Middle", css(".toggle"), css(".pin", text: "4")] {
    tab.tap(target)
  }

  expect tab.texts(css(".results h2")) == ["4 Meadow Rd & Hazel Ave, NE"]
}

// A parcel or a pin can be anywhere in the frame, so that's the only way to keep them all clear.
test "in any window, the map's buttons are clear of its frame and of its legend" {
  set_time_limit(180s)
  tab = open_for(each(Pointer.mouse, Pointer.finger))
  var rng = random.new(1)
  sizes = [(390, 800), (390, 560), (667, 375), (831, 700), (832, 700), (844, 300), (2200, 600)]
    + List.filled_by(10, _ => (rng.between(390, 1600), rng.between(300, 1200)))
  for has_long_legend in [false, true] {
    if has_long_legend {
      tab.resize(1280, 800)
      tab.click("In one piece")
      tab.fire_event(on_map(7), "click")
      tab.click("Rule out")
    }

    for (width, height) in sizes {
      tab.resize(width, height)
      (map, frame) = (tab.bounding_box(css(".map")), tab.bounding_box(css(".zoomable-frame")))
      keys = tab.bounding_boxes(css(".legend li"))
      for button in tab.bounding_boxes(css(".map button")) {
        expect is_within(button, map) and not button.overlaps(frame)
        expect not keys.any(key => key.overlaps(button))
      }
    }
  }
}
