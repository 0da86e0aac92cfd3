// The expected figures were worked out from the parcels' records, without the page's search.
import test_tabs { css, open_blank_tab, open_tab, role }
import ./steps { enter, headline, stored_needs }

with test_tabs

test "each need changes what's found" {
  set_time_limit(120s)
  (control, typed, expected) = each(
    ("Usable acres", "6", "11 sites in 4 locations"),
    ("Acres slider", "6", "11 sites in 4 locations"),
    ("Feet of frontage", "1500", "14 sites in 5 locations"),
    ("Frontage slider", "1500", "14 sites in 5 locations"),
    ("At most 1 owner", "", "7 sites in 4 locations"),
    ("Civic", "", "21 sites in 6 locations"),
    ("Farm", "", "63 sites in 23 locations"),
    ("Middle", "", "32 sites in 6 locations"),
    ("High", "", "35 sites in 5 locations"),
  )
  tab = open_tab("/")
  if typed.is_empty() { tab.click(control) } else { enter(tab, control, typed) }

  expect headline(tab) == expected
  tab.reload()
  expect headline(tab) == expected
}

test "an area that makes no sense isn't searched for" {
  tab = open_tab("/")
  tab.type("Usable acres", each("", "-3", "lots", "5.001"))
  tab.press("tab")
  expect headline(tab) == "33 sites in 9 locations"
  expect tab.value("Usable acres") == "5.00"
}

const acres_hint = "Enter 0 or more acres, with at most two decimals."
const feet_hint = "Enter 0 or more feet, as a whole number."

test "a refused number says what to enter" {
  set_time_limit(120s)
  tab = open_tab("/")
  for (field, typed, hint) in [
    ("Usable acres", "5.125", acres_hint),
    ("Usable acres", "-1", acres_hint),
    ("Usable acres", "five", acres_hint),
    ("Feet of frontage", "400.5", feet_hint),
  ] {
    enter(tab, field, typed)
    expect tab.has_text(role(:alert), hint)
    expect headline(tab) == "33 sites in 9 locations"
  }

  enter(tab, "Feet of frontage", "1,200")
  expect headline(tab) == "23 sites in 8 locations"
}

// Each entry comes with the hundredths that it stands for as acres, and the feet, if it's accepted.
const entries: List<(Text, Int?, Int?)> = [
  ("7", 700, 7),
  ("5.125", none, none),
  ("5.500", none, none),
  ("6.25", 625, none),
  ("-1", none, none),
  (".5", 50, none),
  ("0", 0, 0),
  ("five", none, none),
  ("5,5", none, none),
  (" +6 ", 600, 6),
  ("99999999999999999999", none, none),
  ("1,200", 120_000, 1200),
]

test "however an entry is ended, it's either saved or refused with its own field's sentence" {
  set_time_limit(120s)
  (is_area, key) = (each(true, false), each("enter", "tab"))
  (field, hint) = if is_area {
    ("Usable acres", acres_hint)
  } else {
    ("Feet of frontage", feet_hint)
  }

  tab = open_tab("/")

  // Another field would need a sentence too.
  expect tab.count(css(".needs input:not([type])")) == 2
  var saved: Int? = none
  for (typed, hundredths, feet) in entries {
    tab.type(field, typed)
    tab.press(key)
    accepted = if is_area { hundredths } else { feet }
    if accepted is not none { saved = accepted }
    needs = stored_needs(tab)
    expect saved == some(if is_area { needs.area.units } else { needs.frontage })
    expect tab.texts(role(:alert)) == if accepted is none { ["{hint} Dismiss"] } else { [] }
  }
}

test "an entry that could be two numbers in the planner's language says so" {
  tab = open_blank_tab()
  tab.set_language("de")
  tab.visit("/")
  enter(tab, "Feet of frontage", "1.200")
  expect tab.has_text(role(:alert), "That could be two numbers.")
}

test "a school is only marked while its needs are the ones that are set" {
  tab = open_tab("/")
  tab.click("Residential")
  expect tab.attribute("Elementary", "aria-pressed") == "false"
  tab.click("Residential")
  expect tab.attribute("Elementary", "aria-pressed") == "true"
}

test "the needs fit on one row at 1280 px, and a phone's summary names the checkbox" {
  set_time_limit(120s)
  tab = open_tab("/")
  tab.resize(1280, 800)
  controls = tab.bounding_boxes(css(".needs > *"))
  expect controls.size == 6 and controls.all(control => control.y == controls[0].y)
  for control in ["High", "In one piece"] { tab.click(control) }
  tab.resize(390, 800)
  tab.click("Needs: 14.00 ac, 1,200 ft, up to 4 owners, in one piece")
  expect tab.is_checked("In one piece")
  for box in ["html", ".toggle"] { expect not tab.overflows_horizontally(css(box)) }
}
