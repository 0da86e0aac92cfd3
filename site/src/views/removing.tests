// Removing a finalist, by Remove or by its star, with its Undo and with double clicks. The letter
// that an Undo gives is in letters.tests.
import test_tabs { BrowserTab, css, open_tab, wait }
import ./steps {
  compared, notices, open_for, open_nth_location, open_with_three_finalists, row_a, row_b, row_c,
  show, star, store_finalists,
}

with test_tabs

fn open_the_first_location(tab: BrowserTab) {
  show(tab, "Map")
  open_nth_location(tab, 1)
}

test "starring a site twice leaves no finalists" {
  tab = open_tab("/")
  for _ in 0..2 { star(tab, "Orchard St & Dogwood Ave", "89 + 90") }
  show(tab, "Finalists (0)")
  expect tab.is_visible("No finalists yet")
}

test "a finalist's star removes it with an Undo, whether it's clicked once or twice" {
  set_time_limit(120s)
  tab = open_with_three_finalists()
  open_the_first_location(tab)
  if each(false, true) {
    tab.double_click("Star Parcels 89 + 90")
  } else {
    tab.click("Star Parcels 89 + 90")
  }

  expect notices(tab) == ["Removed A, Parcels 89 + 90"] and compared(tab) == [row_b, row_c]
  tab.click("Undo")
  expect compared(tab) == [row_a, row_b, row_c]
}

test "each notice names the finalist that its Undo brings back" {
  tab = open_with_three_finalists()
  tab.click("Remove A")
  tab.click("Remove B")
  expect notices(tab) == ["Removed B, Parcels 463 + 466 + 467", "Removed A, Parcels 89 + 90"]
  tab.click(css(".toast:first-child button", text: "Undo"))
  expect compared(tab) == [row_b, row_c]
  tab.click("Undo")
  expect compared(tab) == [row_a, row_b, row_c]
}

test "an Undo lasts for ten seconds, and a site that's starred after that gets a new letter" {
  set_time_limit(120s)
  tab = open_tab("/")
  star(tab, "Orchard St & Dogwood Ave", "89 + 90")
  star(tab, "Willow St & Grove Ave", "463 + 466 + 467")
  show(tab, "Finalists (2)")
  tab.click("Remove A")
  tab.hover(css("h1"))
  wait(9s)
  expect notices(tab) == ["Removed A, Parcels 89 + 90"] and tab.is_visible("Undo")
  wait(2s)
  expect notices(tab).is_empty() and not tab.is_visible("Undo")
  show(tab, "Map")
  star(tab, "Orchard St & Dogwood Ave", "89 + 90")
  expect compared(tab) == [row_b, "C Parcels 89 + 90"]
}

test "Undo doesn't repeat a finalist that another tab has starred meanwhile" {
  tab = open_with_three_finalists()
  tab.click("Remove A")
  star(open_tab("/"), "Orchard St & Dogwood Ave", "89 + 90")
  tab.click("Undo")
  expect tab.count(css(".plan")) == 3
}

test "a double click removes one finalist, and Undo puts it back in its place" {
  tab = open_with_three_finalists()
  before = tab.texts(css("article h3"))
  tab.double_click("Remove A")
  expect tab.count(css(".plan")) == 2
  tab.click("Undo")
  expect tab.texts(css("article h3")) == before
}

test "a double click on a site's star makes it a finalist" {
  set_time_limit(120s)
  tab = open_with_three_finalists()
  open_the_first_location(tab)
  tab.double_click("Star Parcels 89 + 91")
  expect notices(tab).is_empty() and compared(tab) == [row_a, row_b, row_c, "D Parcels 89 + 91"]
}

// The window's height puts the control where the notice's own buttons come up, or well above them.
test "wherever a finalist's star or Remove is, a double click removes just it, and leaves its Undo" {
  set_time_limit(180s)
  (control, is_by_star) = each(("Star Parcels 89 + 91", true), ("Remove B", false))
  tab = open_for(:mouse)
  tab.resize(390, 2400)
  tab.set_reduced_motion(true)
  store_finalists(tab, ["89 + 90", "89 + 91", "90 + 91"], letters: "ABC")
  starred = tab.stored(:local, "finalists")
  if is_by_star { open_nth_location(tab, 1) } else { show(tab, "Finalists") }
  box = tab.bounding_box(control)
  for room in [300.0, 37.0, 25.0] {
    tab.resize(390, (box.y + box.height / 2.0 + room).to_int() else panic("it's a height"))
    tab.double_click(control)
    expect notices(tab) == ["Removed B, Parcels 89 + 91"]
    expect tab.is_visible("Finalists (2)")
    tab.click("Undo")
    expect tab.stored(:local, "finalists") == starred
  }
}
