// Which groups are finalists, and which letter each of them has.
import ./groups { Group }

// A is 1, Z is 26 and AA is 27.
pub type Letter = Int where it >= 1

// A to Z, and then AA, as a spreadsheet's columns go.
pub fn spelled(letter: Letter) -> Text {
  before = if letter <= 26 { "" } else { spelled((letter - 1) / 26) }
  "{before}{Char(u8((letter - 1) % 26) + 'A')}"
}

expect spelled(1) == "A" and spelled(26) == "Z" and spelled(27) == "AA" and spelled(53) == "BA"
expect spelled(702) == "ZZ" and spelled(703) == "AAA"

pub data Entry { letter: Letter, group: Group }

// `highest` is the highest letter that's been used since there were last no finalists, or 0.
pub type Roster { pub readonly entries: List<Entry> = [], pub readonly highest: Int = 0 }
  // The finalists are in the order of their letters, and no two have the same letter or group.
  claim every later in 0..@entries.size {
    every earlier in 0..later {
      @entries[earlier].letter < @entries[later].letter
        and @entries[earlier].group != @entries[later].group
    }
  }
  claim every entry in @entries { entry.letter <= @highest }
  claim if @entries.is_empty() { @highest == 0 } else { @highest >= 1 }

pub fn Roster.new() -> Roster {
  claim result.entries.is_empty()

  Roster {}
}

pub fn Roster.has(self, group: Group) -> Bool {
  claim result == any entry in @entries { entry.group == group }

  @entries.any(entry => entry.group == group)
}

// A group that has had a letter before gets it back, unless another has it now.
pub fn Roster.add(edit self, group: Group, former: Letter? = none) {
  spec letter = match former {
    some(own) if (every entry in old @entries { entry.letter != own }) => own
    else => old @highest + 1
  }

  // No finalist loses its letter.
  claim every entry in old @entries { @entries.has(entry) }
  claim if old @has(group) {
    identical(self, old self)
  } else {
    @entries.size == old @entries.size + 1
      and (any entry in @entries { entry.group == group and entry.letter == letter })
      and @highest == max(old @highest, letter)
  }

  if @has(group) { return }
  given: Letter = match former {
    some(own) if @entries.all(entry => entry.letter != own) => own
    else => @highest + 1
  }

  at = @entries.find_where(entry => entry.letter > given) else @entries.size
  @entries.insert(at, Entry { letter: given, group })
  @highest = max(@highest, given)
}

// Returns the letter that the group had, or none if it wasn't a finalist.
pub fn Roster.remove(edit self, group: Group) -> Letter? {
  // Every other finalist keeps its letter.
  claim every entry in old @entries { entry.group == group or @entries.has(entry) }
  claim every entry in @entries { entry.group != group and (old @entries).has(entry) }
  claim match result {
    some(letter) => (old @entries).has(Entry { letter, group })
    none => not old @has(group)
  }

  claim @entries.is_empty() or @highest == old @highest

  at = try @entries.find_where(entry => entry.group == group)
  removed = @entries.remove(at)
  if @entries.is_empty() { @highest = 0 }
  removed.letter
}

// Counts the letters up to `highest` as used, as long as there's a finalist.
pub fn Roster.use_up_to(edit self, highest: Int) {
  claim @entries == old @entries
  claim @entries.is_empty() or @highest == max(old @highest, highest)

  if not @entries.is_empty() { @highest = max(@highest, highest) }
}
