// A click that leaves a field saves what was typed, so the page changes while a control is held.
import json
import test_tabs { BrowserTab, css, open_blank_tab, wait }
import ../rules/groups { Needs }
import ./steps { enter, headline, offers, open_card }

with test_tabs

fn open_for(is_touched: Bool) -> BrowserTab {
  tab = open_blank_tab()
  if is_touched { tab.add_touch_screen() }
  tab.visit("/")
  tab.set_frame_rate(10)
  tab
}

fn hit(tab: BrowserTab, target: Str, is_touched: Bool) {
  if is_touched { tab.tap(target) } else { tab.click(target) }
}

fn ask_for_one_owner_and_one_piece(tab: BrowserTab, acres: Str) {
  tab.click("At most 1 owner")
  tab.click("In one piece")
  enter(tab, "Usable acres", acres)
}

fn needs_in(tab: BrowserTab) -> Needs { json.decode<Needs>(tab.stored(:local, "needs") else "") }

test "a click that leaves the acres takes no offer but its own" {
  set_time_limit(120s)
  is_touched = each(false, true)
  tab = open_for(is_touched)
  ask_for_one_owner_and_one_piece(tab, "9")
  tab.type("Usable acres", "7")
  hit(tab, "Allow farm land", is_touched)
  expect needs_in(tab).area == 7 and needs_in(tab).max_owners == 1

  // The offer has moved down, so the click may have done nothing.
  if not tab.is_checked("Farm") { tab.click("Allow farm land") }
  expect headline(tab) == "6 sites in 3 locations"

  tab.click("Farm")
  tab.type("Usable acres", "9")
  hit(tab, "Deal with 2 owners", is_touched)
  expect needs_in(tab).area == 9 and not tab.is_checked("Farm")
}

test "a click that leaves the Owner field takes no offer but its own" {
  set_time_limit(120s)
  is_touched = each(false, true)
  tab = open_for(is_touched)
  ask_for_one_owner_and_one_piece(tab, "8")
  open_card(tab, 91)
  tab.type("Owner", "Larkspur Homes")
  hit(tab, "Deal with 2 owners", is_touched)
  expect tab.value("Owner") == "Larkspur Homes" and tab.is_visible("Restore")
  expect needs_in(tab).max_owners is 1 | 2
}

test "a location that loses a parcel, but keeps its name and its row, still opens" {
  set_time_limit(120s)
  is_touched = each(false, true)
  tab = open_for(is_touched)
  tab.type("Usable acres", "5.2")
  hit(tab, css(".place strong", text: "Chapel St & Birch Ave, NW"), is_touched)
  expect headline(tab).ends_with("Chapel St & Birch Ave, NW")
}

// A finger's tap goes to whatever is under it as it's lifted.
test "a tap takes no offer but its own, if another tab changes the offers while the finger is down" {
  set_time_limit(120s)
  tab = open_for(true)
  ask_for_one_owner_and_one_piece(tab, "7")
  seven = tab.stored(:local, "needs") else panic("the needs were saved")
  enter(tab, "Usable acres", "9")
  tab.finger_down("Allow farm land", 40.0, 10.0)
  tab.store(:local, "needs", seven)
  expect offers(tab)[1] == "Deal with 2 owners"
  tab.finger_up()
  expect needs_in(tab).max_owners == 1
}
