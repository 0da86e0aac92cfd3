// What the browser keeps, and how it opens if it was written by another tab, by an earlier page or
// by hand. The JSON that's spelled out here has parcels' ids, which are their numbers less one.
import json
import random
import test_tabs { css, open_tab }
import ../land/parcel { ParcelId }
import ../map/paths
import ../rules/groups { Needs }
import ../rules/owner_names
import ../state/criteria { School }
import ../town/town
import ./steps {
  compared, correct, headline, ids_of, open_card, owners_found, remarks, row_a, row_b, row_c, row_d,
  show, star, star_a_fourth, store_finalists, store_groups, store_needs,
}

with test_tabs

const all_that_is_saved = [
  ("finalists", `{"groups":[[88,89]],"letters":[1],"highest":1}`),
  (
    "needs",
    `{"area":5.00,"frontage":400,"zones":["residential","civic"],"max_owners":2,"ruled_out":[6],"in_one_piece":true}`,
  ),
  ("owners", `{"buyers":[[83,"B. Rossi"]]}`),
]

test "just the needs, the finalists and the owners are saved, and open another browser the same" {
  set_time_limit(120s)
  tab = open_tab("/")
  star(tab, "Orchard St & Dogwood Ave", "89 + 90")
  correct(tab, 84, "b rossi")
  open_card(tab, 7)
  for control in ["Rule out", "Close the parcel", "In one piece"] { tab.click(control) }
  expect headline(tab) == "29 sites in 8 locations"
  expect tab.stored_keys(:local).sorted() == ["finalists", "needs", "owners"]

  other = open_tab("/", browser: "other")
  for (key, text) in all_that_is_saved {
    expect tab.stored(:local, key) == text
    other.store(:local, key, text)
  }

  other.reload()
  expect headline(other) == "29 sites in 8 locations" and other.is_checked("In one piece")
  expect remarks(other) == ["1 parcel is ruled out. Allow all", "1 parcel has a corrected owner."]
  expect other.texts(css(".results")) == tab.texts(css(".results"))
  expect compared(other) == [row_a]
    and owners_found(other, "corrected") == ["84 B. Rossi (corrected)"]
}

test "two tabs keep each other's finalists and needs" {
  set_time_limit(120s)
  (one, other) = (open_tab("/"), open_tab("/"))
  star(one, "Orchard St & Dogwood Ave", "89 + 90")
  star(other, "Willow St & Grove Ave", "463 + 466 + 467")
  one.type("Acres slider", "6")
  other.type("Frontage slider", "1800")
  for tab in [one, other] {
    show(tab, "Finalists (2)")
    expect tab.texts(css(".reason")) == ["It's 0.48 ac too small. It lacks 96 ft of frontage."]
  }
}

test "whatever parcels are saved, the page counts each one that the town has once" {
  set_time_limit(120s)
  tab = open_tab("/")
  var rng = random.new(1)
  for _ in 0..20 {
    // The town's last parcel is at 486.
    ids = List.filled_by(rng.below(6), _ => ParcelId(rng.between(484, 488)))
    known = [484, 485, 486].count(id => ids.has(id))
    store_needs(tab, Needs { ..School.elementary.needs(), ruled_out: ids })
    store_groups(tab, ids.map(id => [id]))
    expect tab.is_visible("Finalists ({known})")
    expect remarks(tab).map(text => text.cut(' ').0.to_int())
      == if known == 0 { [] } else { [known] }
  }
}

test "saved needs that make no sense give way to an elementary school's" {
  tab = open_tab("/")
  tab.store(:local, "needs", each("[", `{"area":-5,"frontage":0,"zones":["farm"],"max_owners":2}`))
  tab.reload()
  expect headline(tab) == "33 sites in 9 locations"
}

test "a saved parcel that the town doesn't have is passed over" {
  tab = open_tab("/")
  tab.store(
    :local,
    "needs",
    `{"area":5,"frontage":400,"zones":["civic"],"max_owners":2,"ruled_out":[88,9999]}`,
  )
  expect tab.attribute(css(".ruled-out"), "d") == paths.lots(ids_of("89"))
}

test "a ruled-out parcel that was saved twice is counted once" {
  tab = open_tab("/")
  tab.store(
    :local,
    "needs",
    `{"area":5,"frontage":400,"zones":["civic"],"max_owners":2,"ruled_out":[88,88]}`,
  )
  expect remarks(tab) == ["1 parcel is ruled out. Allow all"]
}

test "needs that were saved before there was a checkbox open as they were, with it off" {
  tab = open_tab("/")
  tab.store(
    :local,
    "needs",
    `{"area":8.00,"frontage":700,"zones":["residential","civic","farm"],"max_owners":3,"ruled_out":[439]}`,
  )
  tab.reload()
  expect tab.attribute("Middle", "aria-pressed") == "true" and not tab.is_checked("In one piece")
  expect tab.attribute(css(".ruled-out"), "d") == paths.lots(ids_of("440"))
}

test "saved finalists that the town doesn't have are passed over" {
  tab = open_tab("/")
  store_finalists(tab, ["", "10000", "89 + 90"])
  show(tab, "Finalists (1)")
  expect tab.count(css(".plan")) == 1
}

// These are a site with a parcel to spare, parcels that are far apart, and one parcel counted
// twice.
test "a saved group that breaks a rule is never compared" {
  tab = open_tab("/")
  store_finalists(tab, ["89 + 90 + 91", "89 + 260", "89 + 89", "90 + 89", "89 + 91"])
  show(tab, "Finalists (4)")
  expect tab.texts(css(".comparison .name .muted")) == ["Parcels 89 + 91"]
}

test "a saved group that's apart, or has a parcel twice, is set aside for that reason" {
  tab = open_tab("/")
  store_finalists(tab, ["89 + 260", "89 + 89", "90 + 90"])
  show(tab, "Finalists (3)")
  expect tab.texts(css(".reason"))
    == List.filled(3, "It isn't a group of up to four adjoining parcels.")
}

test "a site that was saved twice is one finalist" {
  tab = open_tab("/")
  store_finalists(tab, ["89 + 90", "89 + 90"])
  show(tab, "Finalists (1)")
  expect tab.texts(css(".comparison .name .muted")) == ["Parcels 89 + 90"]
  tab.click("Remove A")
  expect tab.is_visible("No finalists yet")
}

test "finalists that were saved without letters are lettered by their places, and then keep them" {
  tab = open_tab("/")
  saved: List<Text> = each(
    ["89 + 90", "463 + 466 + 467", "261 + 262 + 263 + 264"],
    ["10000", "89 + 90", "89 + 90", "463 + 466 + 467", "", "261 + 262 + 263 + 264", "90 + 89"],
  )
  store_finalists(tab, saved)
  expect compared(tab) == [row_a, row_b, row_c]
  tab.click("Remove B")
  tab.reload()
  star_a_fourth(tab)
  expect compared(tab) == [row_a, row_c, row_d]
}

test "what was saved before there were corrections opens as it was, with none" {
  tab = open_tab("/")
  tab.store(
    :local,
    "needs",
    `{"area":5.00,"frontage":400,"zones":["residential","civic"],"max_owners":2,"ruled_out":[88],"in_one_piece":false}`,
  )
  store_finalists(tab, ["90 + 91"], letters: "B")
  tab.reload()
  expect headline(tab) == "31 sites in 9 locations" and tab.is_visible("Finalists (1)")
  expect remarks(tab) == ["1 parcel is ruled out. Allow all"]
}

test "a saved correction that names no parcel, or the roll's own owner, isn't counted" {
  tab = open_tab("/")
  tab.store(:local, "owners", `{"buyers":[[83,"B. Rossi"],[89,"Parks District"],[9999,"Ames"]]}`)
  expect remarks(tab) == ["1 parcel has a corrected owner."]
}

test "saved corrections that make no sense give way to the roll" {
  tab = open_tab("/")
  tab.store(:local, "owners", each("[", `{"buyers":[[83," "]]}`))
  tab.reload()
  expect headline(tab) == "33 sites in 9 locations" and remarks(tab).is_empty()
}

test "corrections that were saved in several spellings open as one, and a blank one is passed over" {
  set_time_limit(120s)
  tab = open_tab("/")
  tab.store(
    :local,
    "owners",
    `{"buyers":[[83,"B.Rossi"],[35,"O'Brien Homes"],[36,"O’Brien Homes"],[59,"?"]]}`,
  )
  tab.reload()
  expect headline(tab) == "36 sites in 10 locations"
  expect remarks(tab) == ["3 parcels have corrected owners."]
  open_card(tab, 60)
  expect tab.value("Owner") == "Patel Farms" and not tab.is_visible("Restore")

  // The next save keeps them.
  correct(tab, 7, "Cho")
  tab.reload()
  expect owners_found(tab, "corrected")
    == ["7 Cho", "36 O'Brien Homes", "37 O'Brien Homes", "84 B. Rossi"].map(
      it => "{it} (corrected)"
    )
}

test "however the saved corrections are spelled, each person is one owner" {
  set_time_limit(120s)
  var rng = random.new(each(1..=3))
  people = ["B. Rossi", "Núñez Homes", "Nunez Homes", ""]
  truth = List.filled_by(20, _ => people[rng.below(people.size)])
  saved = town.ids[..20].map(id => (id, owner_names.disguised(truth[id], edit rng) + "?"))
  tab = open_tab("/")
  tab.store(:local, "owners", "\{\"buyers\":{json.encode(saved)}}")
  show(tab, "Parcels")
  owners = tab.texts(css("tbody td:nth-child(3)"))
  for id, person in truth {
    if person == "" {
      expect owners[id] == town.parcels[id].deed.owner
    } else {
      for other in 0..20 {
        expect (owners[id] == owners[other]) == (person == truth[other])
      }

      if person == "B. Rossi" { expect owners[id] == "B. Rossi (corrected)" }
    }
  }
}
