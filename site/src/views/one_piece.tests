// Land in one piece, from the checkbox to the file. The expected figures are the planner's own.
import test_tabs { BrowserTab, css, open_tab }
import ../land/geometry { Bounds, Outline, Point }
import ../land/shapes { encloses }
import ../town/town
import ./steps {
  choose, download_file, enter, headline, offers, open_location, open_nth_location, rows_of, show,
  star,
}

with test_tabs

test "a site that's in pieces says so under its subtraction, on the map and on its plan" {
  tab = open_tab("/")
  open_location(tab, "Willow St & Grove Ave")
  expect tab.texts(css("#chosen :is(strong, .usable dd, .ledger + p)"))
    == ["Parcels 463 + 464 + 466", "5.57 ac", "In 2 pieces, the largest 3.23 ac"]
  tab.click("All locations")
  open_location(tab, "Orchard St & Dogwood Ave")
  expect tab.texts(css("#chosen :is(strong, .in-pieces)")) == ["Parcels 89 + 90"]
  tab.click("Star Parcels 89 + 90")
  tab.click("All locations")
  star(tab, "Willow St & Grove Ave", "463 + 466 + 467")
  show(tab, "Finalists (2)")
  expect tab.texts(css("article :is(.finalist-letter, .in-pieces)"))
    == ["A", "B", "In 2 pieces, the largest 3.47 ac"]
}

// The chosen site's subtraction, with any warning, and then its owners and frontage.
fn arithmetic(tab: BrowserTab) -> List<Text> { tab.texts(css("#chosen :is(dd, .details > p)")) }

test "the checkbox drops the sites that are in pieces, and outlasts a school button and a reload" {
  set_time_limit(120s)
  tab = open_tab("/")
  expect not tab.is_checked("In one piece") and headline(tab) == "33 sites in 9 locations"
  before = tab.texts(css(".location strong"))
  tab.click("In one piece")
  expect headline(tab) == "26 sites in 7 locations"
  expect before.filter(name => not tab.is_visible(name)).map(name => name.cut(',').0)
    == ["Willow St & Grove Ave", "Main St & Hazel Ave"]
  expect choose(tab, "89 + 90")
  expect arithmetic(tab)[3..] == ["− 0.00 ac", "5.52 ac", "2 owners · 1,704 ft of street frontage"]
  tab.click("All locations")
  tab.click("Middle")
  expect headline(tab) == "26 sites in 6 locations"
  tab.reload()
  for shown in [tab, open_tab("/")] {
    expect shown.is_checked("In one piece") and shown.attribute("Middle", "aria-pressed") == "true"
    expect headline(shown) == "26 sites in 6 locations"
  }

  tab.click("High")
  expect headline(tab) == "26 sites in 4 locations"
}

test "two tabs keep each other's checkbox and needs, and so does starting again" {
  set_time_limit(120s)
  (one, other) = (open_tab("/"), open_tab("/"))
  one.click("In one piece")
  other.type("Acres slider", "20")
  one.type("Frontage slider", "3000")
  other.click("Start from an elementary school")
  for tab in [one, other] {
    expect tab.is_checked("In one piece") and headline(tab) == "26 sites in 7 locations"
  }
}

test "a group that's no longer enough gives way to a larger one, whose subtraction adds up" {
  set_time_limit(120s)
  tab = open_tab("/")
  tab.click("Middle")
  expect choose(tab, "292 + 294 + 295") and not choose(tab, "478 + 480 + 481")
  expect choose(tab, "478 + 480") and tab.is_visible("In 2 pieces, the largest 6.56 ac")
  tab.click("In one piece")
  expect not choose(tab, "478 + 480") and not choose(tab, "292 + 294 + 295")
  expect choose(tab, "478 + 480 + 481")
  expect tab.texts(css("#chosen dt"))
    == ["All land", "Flood land", "Protected strips", "Cut off", "Usable"]
  expect arithmetic(tab)[..5] == ["14.44 ac", "− 0.00 ac", "− 2.36 ac", "− 2.14 ac", "9.94 ac"]
  expect arithmetic(tab)[5].ends_with("· 1,447 ft of street frontage")
  expect tab.texts(css("#chosen .figures"))[0].starts_with("9.94 ac ·")

  // The trail cuts parcel 480 in two, and its own figures are still its totals.
  tab.click(css(".members li:nth-child(2) button"))
  expect tab.texts(css(".parcel-card dt"))
    == ["All land", "Flood land", "Protected strips", "Usable"]
  expect tab.texts(css(".parcel-card .usable dd")) == ["{town.parcels[479].land.usable} ac"]
}

test "a site's piece needn't be its largest, and a finalist says when no piece is enough" {
  set_time_limit(120s)
  tab = open_tab("/")
  for control in ["Residential", "Civic", "Farm", "In one piece"] { tab.click(control) }
  enter(tab, "Usable acres", "2.50")
  enter(tab, "Feet of frontage", "500")
  expect choose(tab, "480 + 483")
  expect arithmetic(tab)[3..5] == ["− 2.86 ac", "2.55 ac"]
  expect arithmetic(tab)[5].ends_with("· 665 ft of street frontage")
  tab.click("Star Parcels 480 + 483")
  show(tab, "Finalists (1)")
  enter(tab, "Usable acres", "2.80")
  expect tab.texts(css(".reason"))
    == ["No one piece is enough. Its largest has 2.85 ac and 320 ft."]
  tab.click("Farm")
  expect tab.texts(css(".reason"))
    == ["Its zoning isn't allowed. No one piece is enough. Its largest has 2.85 ac and 320 ft."]
  tab.click("Farm")
  enter(tab, "Usable acres", "5.50")
  expect tab.texts(css(".reason")) == ["It's 0.09 ac too small."]
}

test "a finalist's pieces are only given as its reason while its total is enough" {
  set_time_limit(120s)
  tab = open_tab("/")
  star(tab, "Willow St & Grove Ave", "463 + 466 + 467")
  tab.click("In one piece")
  show(tab, "Finalists (1)")
  enter(tab, "Usable acres", "6.38")
  expect tab.texts(css(".reason"))
    == ["No one piece is enough. Its largest has 3.47 ac and 1,144 ft."]
  enter(tab, "Usable acres", "6.40")
  expect tab.texts(css(".reason")) == ["It's 0.02 ac too small."]
}

// The usable, flood, protected and cut-off acres, and the frontage, in a finalist's row of the
// file.
fn downloaded(tab: BrowserTab, letter: Str) -> List<Text> {
  row = rows_of(download_file(tab)).first_where(it => it[0] == letter)
    else panic("it should be in the file")
  row[3..7] + [row[9]]
}

fn with_most_land(tab: BrowserTab) -> List<Text> {
  tab.texts(css("tr:has(td:nth-child(2) .best) .finalist-letter"))
}

test "the comparison and the file go by each finalist's piece, and back again" {
  set_time_limit(120s)
  tab = open_tab("/")
  star(tab, "Orchard St & Dogwood Ave", "89 + 90")
  star(tab, "Willow St & Grove Ave", "463 + 466 + 467")
  star(tab, "Ridge Rd & Grove Ave", "36 + 37 + 41 + 42")
  show(tab, "Finalists (3)")
  expect with_most_land(tab) == ["B"] and tab.is_visible("In 2 pieces, the largest 3.47 ac")
  tab.click("In one piece")
  expect tab.texts(css(".list :is(.finalist-letter, .reason)"))
    == ["B", "No one piece is enough. Its largest has 3.47 ac and 1,144 ft."]
  expect with_most_land(tab) == ["A"] and tab.count(css(".in-pieces")) == 0
  expect tab.texts(css(".comparison td:last-child")) == ["1,704 ft", "901 ft"]
  expect tab.texts(css("article:nth-child(2) dd"))
    == ["5.90 ac", "− 0.00 ac", "− 0.70 ac", "− 0.02 ac", "5.18 ac"]
  expect downloaded(tab, "C") == ["5.18", "0.00", "0.70", "0.02", "901"]
  tab.click("In one piece")
  expect tab.texts(css(".comparison .finalist-letter")) == ["A", "B", "C"]
  expect with_most_land(tab) == ["B"]
  expect downloaded(tab, "C") == ["5.20", "0.00", "0.70", "0.00", "1472"]
}

fn first_site(tab: BrowserTab) -> List<Text> {
  open_nth_location(tab, 1)
  shown = tab.texts(css("#chosen :is(strong, .usable dd)"))
  tab.click("All locations")
  shown
}

test "the order of the lists, and which finalist beats which, go by the pieces" {
  set_time_limit(120s)
  tab = open_tab("/")
  tab.click("High")
  tab.type("Order", "Most usable land first")
  expect first_site(tab) == ["Parcels 2 + 3 + 4 + 7", "17.59 ac"]
  for parcels in ["1 + 2 + 3 + 4", "2 + 3 + 4 + 7"] { star(tab, "Orchard St & Birch Ave", parcels) }
  show(tab, "Finalists (2)")
  expect with_most_land(tab) == ["B"] and tab.count(css(".beaten")) == 0
  tab.click("In one piece")
  expect tab.texts(css("td:nth-child(2) .amount")) == ["17.28 ac", "14.76 ac"]
  expect tab.texts(css(".name:has(.beaten) :is(.finalist-letter, .beaten)"))
    == ["B", "A is as good or better on all three"]
  show(tab, "Map")
  expect first_site(tab) == ["Parcels 435 + 437 + 439 + 440", "17.46 ac"]
}

test "the offers are the most that a piece has, and to allow pieces only if that would do" {
  set_time_limit(120s)
  tab = open_tab("/")
  for control in ["At most 1 owner", "In one piece"] { tab.click(control) }
  others: List<Text> = ["Deal with 2 owners", "Allow farm land", "Allow land in pieces"]
  enter(tab, "Feet of frontage", "2000")
  expect offers(tab) == ["Settle for 1,535 ft of frontage"] + others
  enter(tab, "Feet of frontage", "400")
  enter(tab, "Usable acres", "20")
  expect offers(tab) == ["Settle for 6.17 acres"]
  enter(tab, "Usable acres", "7")
  expect headline(tab) == "No site meets these needs"
  expect offers(tab) == ["Settle for 6.17 acres"] + others
  tab.click("Allow land in pieces")
  expect not tab.is_checked("In one piece") and headline(tab) == "1 site in 1 location"
  expect first_site(tab)[0] == "Parcels 463 + 464 + 466 + 467"
}

test "a parcel with no patch is a site if nothing is asked for, but has no frontage in one piece" {
  set_time_limit(120s)
  tab = open_tab("/")
  tab.click("High")
  enter(tab, "Usable acres", "0")
  for (feet, off, on) in [("0", 487, 487), ("1", 412, 391)] {
    enter(tab, "Feet of frontage", feet)
    for expected in [off, on] {
      expect headline(tab).starts_with("{expected} sites in ")
      tab.click("In one piece")
    }
  }
}

fn outlines_in(tab: BrowserTab, target: Str) -> List<Outline> {
  path = tab.attribute(css(target), "d") else panic("it should be drawn")
  path.replace("Z", "").split('M').list()[1..].map(corners => {
    numbers = corners.words().list().map(word => word.to_int() else panic("it should be whole"))
    List.filled_by(numbers.size / 2, i => Point(numbers[2 * i], numbers[2 * i + 1]))
  })
}

// The acres that show as usable and as cut off, by a count of points ten feet apart.
fn acres_drawn(tab: BrowserTab, drawing: Str) -> (F64, F64) {
  piece = outlines_in(tab, "{drawing} .cut-off + .site-fill")
  lots = outlines_in(tab, "{drawing} .cut-off")
  barred = (town.plat.floods + town.plat.strips).map(ribbon => ribbon.outline())
  bounds = Bounds.around(lots.flat_map(lot => lot))
  var usable = 0, cut_off = 0
  for left in bounds.left..bounds.right by 10 {
    for top in bounds.top..bounds.bottom by 10 {
      (x, y) = (F64(left) + 4.3183, F64(top) + 4.5772)
      if barred.any(it => encloses(it, x, y)) { continue }
      if piece.any(it => encloses(it, x, y)) {
        usable += 1
      } else if lots.any(it => encloses(it, x, y)) {
        cut_off += 1
      }
    }
  }

  (F64(usable) / 435.6, F64(cut_off) / 435.6)
}

test "the map and the plan draw just the piece as usable, and their keys name the rest" {
  set_time_limit(120s)
  tab = open_tab("/")
  tab.click("Middle")
  expect choose(tab, "478 + 480") and tab.count(css(".cut-off, .key-cut-off")) == 0
  tab.click("In one piece")
  expect choose(tab, "478 + 480 + 481")
  expect tab.texts(css(".legend .key-cut-off")) == ["Cut-off land"]
  (usable, cut_off) = acres_drawn(tab, ".map")
  expect (usable - 9.94).abs() < 0.05 and (cut_off - 2.14).abs() < 0.05
  tab.click("Star Parcels 478 + 480 + 481")
  show(tab, "Finalists (1)")
  expect tab.texts(css("p > .key-cut-off")) == ["Cut-off land"]
  expect acres_drawn(tab, ".plan") == (usable, cut_off)
  tab.click("In one piece")
  expect tab.count(css(".cut-off, .key-cut-off")) == 0
}
