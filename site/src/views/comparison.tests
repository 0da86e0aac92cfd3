import test_tabs { css, open_tab }
import ../town/town
import ./steps { download_file, open_with_three_finalists, rows_of, show, store_groups }

with test_tabs

test "the table has each finalist's figures, and marks the best and the beaten" {
  tab = open_with_three_finalists()
  expect tab.texts(css(".comparison td:not(:first-child)")).join("|")
    == "5.52 ac|0|$506,000|2|1,704 ft|6.38 ac|1|$1,304,000|1|1,968 ft|5.42 ac|1|$1,058,000|2|1,277 ft"
  expect tab.texts(css(".best")) == ["0", "$506,000", "6.38 ac"]
  expect tab.texts(css(".beaten")) == ["A is as good or better on all three"]
  expect tab.texts(css(".name:has(.beaten) .finalist-letter")) == ["C"]
}

test "a bar is as long as its share of the column's largest" {
  tab = open_with_three_finalists()
  tracks = tab.bounding_boxes(css(".track"))
  expected = [86, 0, 38, 100, 100, 100, 84, 100, 81]
  expect tracks.size == 9
  shown = expected.filter(percent => percent > 0)
  bars = tab.bounding_boxes(css(".bar")).filter(bar => bar.width > 0.0)
  expect shown == bars.map(bar => {
    track = tracks.first_where(it => it.overlaps(bar)) else panic("a bar is in its track")
    (100.0 * bar.width / track.width).round().to_int_clamped(0, 999)
  })
}

test "a header sorts by number, and a finalist that's set aside can't be the best" {
  tab = open_with_three_finalists()
  tab.click("Usable area")
  expect tab.texts(css(".comparison .finalist-letter")) == ["C", "A", "B"]
  tab.click("Assessed value")
  expect tab.texts(css(".comparison .finalist-letter")) == ["A", "C", "B"]
  tab.click("At most 1 owner")
  expect tab.texts(css(".comparison .finalist-letter")) == ["B"] and tab.count(css(".best")) == 0
}

test "each column is named for its figure, and sorts by it" {
  tab = open_with_three_finalists()
  expect tab.texts(css(".comparison thead th"))
    == ["Finalist", "Usable area", "Buildings displaced", "Assessed value", "Owners", "Frontage"]
  for (header, letters) in [
    ("Owners", "BAC"),
    ("Frontage", "CAB"),
    ("Buildings displaced", "ABC"),
  ] {
    tab.click(header)
    expect tab.texts(css(".comparison .finalist-letter")).join("") == letters
  }
}

test "a finalist that's set aside beats nobody, and isn't in the file" {
  tab = open_with_three_finalists()
  tab.click("Show A on the map")
  tab.click(css(".members button", showing: "406 Orchard St"))
  tab.click("Rule out")
  show(tab, "Finalists (3)")
  expect tab.count(css(".beaten")) == 0
  expect tab.texts(css(".best")) == ["6.38 ac", "1", "1", "$1,058,000"]
  expect rows_of(download_file(tab)).map(row => row.join("|")) == [
    "Finalist|Location|Parcels|Usable acres|Flood acres|Protected acres|Cut-off acres|Buildings displaced|Assessed dollars|Frontage feet|Owners",
    "B|Willow St & Grove Ave, SW|Parcels 463 + 466 + 467|6.38|0.00|0.92|0.00|1|1304000|1968|Tansy County",
    "C|Main St & Fir Ave, SW|Parcels 261 + 262 + 263 + 264|5.42|1.85|0.00|0.00|1|1058000|1277|Tansy County; Parks District",
  ]
}

test "finalists sort by letter as they were starred, with AA after Z" {
  tab = open_tab("/")
  tab.type("Acres slider", "0")
  tab.type("Frontage slider", "0")
  store_groups(tab, town.ids[7..35].map(id => [id]))
  show(tab, "Finalists (28)")
  tab.click("Finalist")
  expect tab.texts(css(".comparison .finalist-letter"))[24..] == ["Y", "Z", "AA", "AB"]
}
