fn letters_of(text: Str) -> (List<Int>, Int) {
  found = json.decode<Saved>(text).read()
  (found.entries.map(entry => Int(entry.letter)), found.highest)
}

test "letters that were saved by hand are put in order, and one that's repeated or missing is new" {
  expect letters_of(`{"groups":[[1],[2]],"letters":[5,2]}`) == ([2, 5], 5)
  expect letters_of(`{"groups":[[1],[2],[3]],"letters":[2,2]}`) == ([2, 3, 4], 4)
  expect letters_of(`{"groups":[[9999],[2]],"letters":[1,2],"highest":7}`) == ([2], 7)
  expect letters_of(`{"groups":[],"letters":[1],"highest":7}`) == ([], 0)
}

type Few = Int where 1 <= it <= 6

// Each step adds a parcel, perhaps with a former letter, or removes it.
test "the finalists read back as they were saved" (steps: List<(Few, Few?, Bool)>) {
  var kept = Roster(), record = Saved {}
  for (id, former, is_added) in steps {
    if is_added {
      kept.add([id], former: former.map(it => Letter(it)))
    } else {
      _ = kept.remove([id])
    }

    record.revise(newest => newest = copy kept)
    expect json.decode<Saved>(json.encode(record)).read() == kept
  }
}
