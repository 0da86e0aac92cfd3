// Which letter each finalist has.
import random
import test_tabs { css, open_tab }
import ./steps {
  compared, download_file, open_location, open_with_three_finalists, row_a, row_b, row_c, row_d,
  rows_of, show, star, star_a_fourth,
}

with test_tabs

test "removing a finalist leaves the others their letters, wherever they're shown" {
  set_time_limit(120s)
  first = open_with_three_finalists()
  first.click("Remove A")
  expect compared(first) == [row_b, row_c]
  first.reload()
  for tab in [first, open_tab("/")] {
    expect compared(tab) == [row_b, row_c]
    expect tab.texts(css("article .finalist-letter")) == ["B", "C"]
    expect rows_of(download_file(tab))[1..].map(row => "{row[0]} {row[2]}") == [row_b, row_c]
  }

  first.type("Acres slider", "5.5")
  expect compared(first) == [row_b]
  expect first.texts(css(".list :is(.finalist-letter, .reason)"))
    == ["C", "It's 0.08 ac too small."]
}

test "a removed finalist's letter isn't given to the next, and Undo gives it back" {
  tab = open_with_three_finalists()
  tab.click("Remove C")
  star_a_fourth(tab)
  expect compared(tab) == [row_a, row_b, row_d]
  tab.click("Undo")
  expect compared(tab) == [row_a, row_b, row_c, row_d]
}

test "the letters start again once there are no finalists, and Undo doesn't take one that's in use" {
  tab = open_tab("/")
  star(tab, "Orchard St & Dogwood Ave", "89 + 90")
  show(tab, "Finalists")
  tab.click("Remove A")
  star_a_fourth(tab)
  tab.click("Undo")
  expect compared(tab) == ["A Parcels 36 + 37 + 41 + 42", "B Parcels 89 + 90"]
}

data Held { letter: Char, parcels: Text }

// The rules for letters, kept plain. `used` has every letter since there were last no finalists.
data Model { held: List<Held> = [], used: List<Char> = [] }

fn Model.add(edit self, parcels: Str, wanted: Char? = none) {
  if @held.any(it => it.parcels == parcels) { return }
  letter = match wanted {
    some(own) if @held.all(it => it.letter != own) => own
    else => @used.max().map(last => Char(u8(last) + 1)) else 'A'
  }

  @held.push(Held { letter, parcels })
  @used.push(letter)
}

fn Model.remove(edit self, parcels: Str) {
  @held.retain(it => it.parcels != parcels)
  if @held.is_empty() { @used = [] }
}

// One tab stars and unstars, and is reloaded. The other removes, and undoes in any order.
test "whatever two tabs star, remove and undo, the letters follow their rules" {
  set_time_limit(180s)
  var rng = random.new(each(1..=3)), model = Model {}, undoable = List<Held>()
  (starring, removing) = (open_tab("/"), open_tab("/"))
  location = "Orchard St & Dogwood Ave"
  open_location(starring, location)
  sites = starring.texts(css(".choice strong"))
  show(removing, "Finalists")
  for _ in 0..25 {
    parcels = sites[rng.below(sites.size)]
    held = model.held.first_where(it => it.parcels == parcels)
    if not undoable.is_empty() and rng.chance(0.3) {
      notice = rng.below(undoable.size)
      removing.press_in(css(".toast:nth-child({notice + 1}) button", text: "Undo"), "enter")
      undone = undoable.remove(notice)
      model.add(undone.parcels, wanted: undone.letter)
    } else if held is some(finalist) and rng.chance(0.7) {
      removing.press_in("Remove {finalist.letter}", "enter")
      undoable.insert(0, finalist)  // The newest notice is first.
      model.remove(parcels)
    } else {
      if rng.chance(0.15) {
        starring.reload()
        open_location(starring, location)
      }

      starring.click("Star {parcels}")
      if held is none { model.add(parcels) } else { model.remove(parcels) }
    }

    expect compared(removing)
      == model.held.sorted_by(it => it.letter).map(it => "{it.letter} {it.parcels}")
  }
}
