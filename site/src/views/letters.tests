import csv
import test_tabs { BrowserTab, css, open_tab }
import ./steps { open_with_three_finalists, star }

with test_tabs

const a = "A Parcels 89 + 90"
const b = "B Parcels 463 + 466 + 467"
const c = "C Parcels 261 + 262 + 263 + 264"

fn show(tab: BrowserTab, screen: Str) { tab.click(css("[role=tab]", showing: screen)) }

fn star_a_fourth(tab: BrowserTab) {
  show(tab, "Map")
  star(tab, "Ridge Rd & Grove Ave", "36 + 37 + 41 + 42")
}

// The letter and the parcels of each row in the table of finalists.
fn rows(tab: BrowserTab) -> List<Text> {
  show(tab, "Finalists")
  (letters, parcels) = (tab.texts(css("td .finalist-letter")), tab.texts(css("td .name .muted")))
  List.filled_by(letters.size, i => "{letters[i]} {parcels[i]}")
}

test "removing a finalist leaves the others their letters, wherever they're shown" {
  set_time_limit(120s)
  first = open_with_three_finalists()
  first.click("Remove A")
  expect rows(first) == [b, c]
  first.reload()
  for tab in [first, open_tab("/")] {
    expect rows(tab) == [b, c]
    expect tab.texts(css("article .finalist-letter")) == ["B", "C"]
    tab.click("Download as CSV")
    file = tab.downloads().last() else panic("a file was downloaded")
    expect csv.rows(file.text(), ',')[1..].map(row => "{row[0]} {row[2]}") == [b, c]
  }

  first.type("Acres slider", "5.5")
  expect rows(first) == [b]
  expect first.texts(css(".list :is(.finalist-letter, .reason)"))
    == ["C", "It's 0.08 ac too small."]
}

test "a removed finalist's letter isn't given to the next, and Undo gives it back" {
  tab = open_with_three_finalists()
  tab.click("Remove C")
  star_a_fourth(tab)
  expect rows(tab) == [a, b, "D Parcels 36 + 37 + 41 + 42"]
  tab.click("Undo")
  expect rows(tab) == [a, b, c, "D Parcels 36 + 37 + 41 + 42"]
}

test "the letters start again once there are no finalists, and Undo doesn't take one that's in use" {
  tab = open_tab("/")
  star(tab, "Orchard St & Dogwood Ave", "89 + 90")
  show(tab, "Finalists")
  tab.click("Remove A")
  star_a_fourth(tab)
  tab.click("Undo")
  expect rows(tab) == ["A Parcels 36 + 37 + 41 + 42", "B Parcels 89 + 90"]
}

test "finalists that were saved without letters are lettered by their places, and then keep them" {
  tab = open_tab("/")
  saved = each(
    `{"groups":[[88,89],[462,465,466],[260,261,262,263]]}`,
    `{"groups":[[9999],[88,89],[88,89],[462,465,466],[],[260,261,262,263],[89,88]]}`,
  )
  tab.store(:local, "finalists", saved)
  expect rows(tab) == [a, b, c]
  tab.click("Remove B")
  tab.reload()
  star_a_fourth(tab)
  expect rows(tab) == [a, c, "D Parcels 36 + 37 + 41 + 42"]
}
