import random
import ./grid { lot, random_needs, random_town, row }
import ./owner_names { disguised }
import ./search
import ./slow_search

const street = row([lot(1, owner: "Ames"), lot(2, owner: "Ames"), lot(3, owner: "Bell")])

// The street's owners, once these names have been entered.
fn owners_after(entries: [(ParcelId, Name)]) -> List<Text> {
  var made = Corrections()
  for (id, name) in entries { made.enter(street, id, name) }
  made.applied_to(street).map(it => it.deed.owner)
}

test "a correction is for one parcel, and the seller keeps the others" {
  expect owners_after([(0, "Cho")]) == ["Cho", "Ames", "Bell"]
  expect owners_after([(0, "Cho"), (0, "Bell"), (2, "Ames")]) == ["Bell", "Ames", "Ames"]
}

test "a buyer who's known already keeps that spelling" {
  expect owners_after([(0, "BELL")]) == ["Bell", "Ames", "Bell"]
  expect owners_after([(0, "Peña"), (1, "pen\u{303}a"), (2, "Pena")]) == ["Peña", "Peña", "Pena"]
}

test "the spelling of a stranger's name can be mended, unless two corrections share it" {
  expect owners_after([(0, "A.Cho"), (0, "A. Cho")]) == ["A. Cho", "Ames", "Bell"]
  expect owners_after([(0, "cho"), (1, "cho"), (0, "Cho")]) == ["cho", "cho", "Bell"]
  expect owners_after([(0, "cho"), (0, "Cho")]) == ["Cho", "Ames", "Bell"]
}

test "entering the roll's own name takes the correction away" {
  var made = Corrections()
  made.enter(street, 0, "Cho")
  made.enter(street, 0, each("Ames", "ames"))
  expect made == Corrections()
}

test "the search goes by the latest names, and by the roll once they're restored" (seed: u32) {
  var rng = random.new(seed), made = Corrections()
  (roll, needs) = (random_town(edit rng), random_needs(edit rng))
  var sold = copy roll
  for _ in 0..12 {
    id = ParcelId(rng.below(9))
    if rng.chance(0.25) {
      made.restore(id)
      sold[id] = roll[id]
    } else {
      // Owners 4 and 5 are strangers.
      buyer = "Owner {rng.below(6)}"
      made.enter(roll, id, buyer)
      sold[id].deed.owner = buyer
    }

    expect made.applied_to(roll) == sold
  }

  expect from_saved(roll, Map.of(made.buyers.keys(), id => (id, made.buyers[id]))) == made
  expect search.find_sites(made.applied_to(roll), needs).map(it => it.sorted()).sorted()
    == slow_search.sites_among(sold, needs, [0, 1, 2, 3, 4, 5, 6, 7, 8]).sorted()
  for id in 0..9 { made.restore(id) }
  expect made.applied_to(roll) == roll
}

// Different people, most of whom are just an accent, a letter or a digit from another.
const people = [
  "Ames", "Ame", "Bell", "Núñez", "Nunez", "Núnez", "Fund2", "Fund3", "FundⅡ", "FundⅢ", "Lot½",
  "Lot¼", "Οδός", "山田", "山本", "राम", "रमा", "7",
]

test "two parcels have one owner just when one person has both, however that's typed" (seed: u32) {
  var rng = random.new(seed), made = Corrections(), truth: List<Text> = ["Ames", "Ames", "Bell"]
  for _ in 0..12 {
    (id, buyer) = (ParcelId(rng.below(3)), rng.below(people.size))
    truth[id] = if rng.chance(0.5) { copy truth[rng.below(3)] } else { people[buyer] }
    made.enter(street, id, name_from(disguised(truth[id], edit rng)) else panic("it's a name"))
    owners = made.applied_to(street).map(it => it.deed.owner)
    for a in 0..3 {
      for b in 0..3 { expect (owners[a] == owners[b]) == (truth[a] == truth[b]) }
      if truth[a] is "Ames" | "Bell" { expect owners[a] == truth[a] }
    }
  }
}

test "saved names open as if they'd been entered in turn" (seed: u32) {
  var rng = random.new(seed), saved = Map<ParcelId, Text>(), made = Corrections()
  for _ in 0..5 {
    person = ["Ames", "Bell", "Cho", "", "x".repeat(61)][rng.below(5)]
    saved[ParcelId(rng.below(4))] = disguised(person, edit rng)
  }

  for id, text in saved {
    if id < street.size and name_from(text) is some(name) { made.enter(street, id, name) }
  }

  expect from_saved(street, saved) == made
}
