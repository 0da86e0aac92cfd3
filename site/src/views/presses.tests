// A click that leaves a field saves what was typed, so the page changes while a control is held.
import random
import test_tabs { BrowserTab, css, wait }
import ../land/parcel { Acres }
import ../rules/groups { Needs }
import ./steps {
  Pointer, enter, headline, offers, on_map, open_card, open_for, open_nth_location, owners_found,
  search_parcels, show, store_finalists, store_needs, stored_needs,
}

with test_tabs

// `click` and `tap` would fail the test if the target moved away.
fn hit(tab: BrowserTab, target: Str, pointer: Pointer) {
  if pointer == :finger {
    box = tab.bounding_box(target)
    tab.finger_down(target, box.width / 2.0, box.height / 2.0)
    tab.finger_up()
  } else {
    tab.hover(target)
    tab.pointer_down()
    tab.pointer_up()
  }
}

fn ask_for_one_owner_and_one_piece(tab: BrowserTab, acres: Str) {
  tab.click("At most 1 owner")
  tab.click("In one piece")
  enter(tab, "Usable acres", acres)
}

test "a click that leaves the acres takes no offer but its own" {
  set_time_limit(120s)
  pointer = each(Pointer.mouse, Pointer.finger)
  tab = open_for(pointer)
  ask_for_one_owner_and_one_piece(tab, "9")
  tab.type("Usable acres", "7")
  hit(tab, "Allow farm land", pointer)
  expect stored_needs(tab).area == 7 and stored_needs(tab).max_owners == 1

  // The offer has moved down, so the click may have done nothing.
  if not tab.is_checked("Farm") { tab.click("Allow farm land") }
  expect headline(tab) == "6 sites in 3 locations"

  tab.click("Farm")
  tab.type("Usable acres", "9")
  hit(tab, "Deal with 2 owners", pointer)
  expect stored_needs(tab).area == 9 and not tab.is_checked("Farm")
}

test "a click that leaves the Owner field takes no offer but its own" {
  set_time_limit(120s)
  pointer = each(Pointer.mouse, Pointer.finger)
  tab = open_for(pointer)
  ask_for_one_owner_and_one_piece(tab, "8")
  open_card(tab, 91)
  tab.type("Owner", "Larkspur Homes")
  hit(tab, "Deal with 2 owners", pointer)
  expect tab.value("Owner") == "Larkspur Homes" and tab.is_visible("Restore")
  expect stored_needs(tab).max_owners is 1 | 2
}

test "a press that leaves the Owner field saves the name for its own parcel, and still counts" {
  set_time_limit(180s)
  pointer = each(Pointer.mouse, Pointer.finger)
  tab = open_for(pointer)
  open_card(tab, 84)
  for (number, target) in [(84, "Parcel 85"), (85, on_map(7)), (7, "Close the parcel")] {
    wait(1s)
    expect tab.attribute(css(".parcel-card"), "aria-label") == "Parcel {number}"
    tab.type("Owner", "Buyer {number}")
    if pointer == :finger { tab.tap(target) } else { tab.click(target) }
  }

  expect tab.count(css(".parcel-card")) == 0
  expect owners_found(tab, "corrected")
    == [7, 84, 85].map(number => "{number} Buyer {number} (corrected)")
}

test "a location that loses a parcel, but keeps its name and its row, still opens" {
  set_time_limit(120s)
  pointer = each(Pointer.mouse, Pointer.finger)
  tab = open_for(pointer)
  tab.type("Usable acres", "5.2")
  hit(tab, css(".location strong", text: "Chapel St & Birch Ave, NW"), pointer)
  expect headline(tab).ends_with("Chapel St & Birch Ave, NW")
}

test "a pin that stays where it is still opens its location" {
  set_time_limit(120s)
  (pointer, pin) = (each(Pointer.mouse, Pointer.finger), css(".pin", text: "7"))
  tab = open_for(pointer)
  tab.type("Usable acres", "5.2")
  if pointer == :finger { tab.tap(pin) } else { tab.click(pin) }
  expect stored_needs(tab).area == 5.2 and tab.texts(css("h2 .location-number")) == ["7"]
}

// A finger's tap goes to whatever is under it as it's lifted.
test "a tap takes no offer but its own, if another tab changes the offers while the finger is down" {
  set_time_limit(120s)
  tab = open_for(:finger)
  ask_for_one_owner_and_one_piece(tab, "7")
  seven = tab.stored(:local, "needs") else panic("the needs were saved")
  enter(tab, "Usable acres", "9")
  tab.finger_down("Allow farm land", 40.0, 10.0)
  tab.store(:local, "needs", seven)
  expect offers(tab)[1] == "Deal with 2 owners"
  tab.finger_up()
  expect stored_needs(tab).max_owners == 1
}

// `grouped_parcels` is the Parcels tab, with just the rows that the needs pick out.
type Shown = list | second_location | finalists | grouped_parcels

// `saying` selects the words of each control that's tried. Every Remove button says the same, so
// those go by their finalists' letters.
type Controls = saying(Text) | remove_buttons

data Scene {
  acres: Acres,
  owners: Int = 2,
  in_one_piece: Bool = false,
  shown: Shown = :list,
  controls: Controls,
  typed: List<Text> = ["5.5", "7"],
}

const scenes = [
  Scene {
    acres: 7,
    owners: 1,
    in_one_piece: true,
    controls: :saying(".offers button"),
    typed: ["5.5", "9"],
  },
  Scene { acres: 9, owners: 1, in_one_piece: true, controls: :saying(".offers button") },
  Scene { acres: 4, controls: :saying("li:nth-child(-n + 9) > .location strong") },
  Scene { acres: 4, shown: :second_location, controls: :saying(".choice strong") },
  // A site's parcels go with it, even if the site that takes its place has some of them too.
  Scene {
    acres: 4,
    shown: :second_location,
    controls: :saying("[aria-label='Star Parcels 448 + 450 + 452'] + .details .members b"),
    typed: ["4.01", "5.5", "7"],
  },
  Scene { acres: 5, shown: :finalists, controls: :remove_buttons },
  Scene { acres: 5, shown: :grouped_parcels, controls: :saying("tbody .link") },
]

fn set_up(tab: BrowserTab, scene: Scene) {
  store_needs(tab, Needs {
    area: scene.acres,
    frontage: 400,
    zones: [:residential, :civic],
    max_owners: scene.owners,
    in_one_piece: scene.in_one_piece,
  })

  store_finalists(tab, ["261 + 262 + 263 + 264", "89 + 90", "463 + 466 + 467"])
  tab.reload()
  match scene.shown {
    :list => {}
    :second_location => open_nth_location(tab, 2)
    :finalists => show(tab, "Finalists")
    :grouped_parcels => search_parcels(tab, "group")
  }
}

// Each control, as a target that finds it by what it says.
fn targets_of(tab: BrowserTab, controls: Controls) -> List<Text> {
  match controls {
    :saying(selector) => {
      words = tab.texts(css(selector))
      words.filter(it => words.count(other => other == it) == 1).map(it => css(selector, text: it))
    }
    :remove_buttons => tab.texts(css("article .finalist-letter")).map(letter => "Remove {letter}")
  }
}

fn outcome(tab: BrowserTab) -> (Needs, Text?, List<Text>) {
  opened = tab.texts(css(".results h2, #chosen strong, .parcel-card h2"))
  (stored_needs(tab), tab.stored(:local, "finalists"), opened)
}

// What a control says it does is found by pressing Enter first, and then clicking the same words.
test "whatever is typed, a press does what its control said, or nothing if that has moved or gone" {
  set_time_limit(240s)
  (scene, pointer) = (scenes[each(0..scenes.size)], each(Pointer.mouse, Pointer.finger))
  var rng = random.new(if pointer == :finger { 1 } else { 2 })
  tab = open_for(pointer)
  for typed in scene.typed {
    set_up(tab, scene)
    controls = targets_of(tab, scene.controls)
    control = controls[rng.below(min(controls.size, 5))]
    pressed_at = tab.bounding_box(control)
    tab.type("Usable acres", typed)
    hit(tab, control, pointer)
    found = outcome(tab)

    set_up(tab, scene)
    enter(tab, "Usable acres", typed)
    untouched = outcome(tab)
    if tab.count(control) == 0 {
      expect found == untouched
      continue
    }

    has_moved = tab.bounding_box(control) != pressed_at
    tab.click(control)
    expect found == outcome(tab) or (has_moved and found == untouched)
  }
}
