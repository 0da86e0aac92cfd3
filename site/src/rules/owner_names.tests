import random

test "a name has 1 to 60 characters, not counting spare spaces" {
  for blank in ["", "  ", "\t\u{a0}", "\u{200b} \u{200b}"] { expect name_from(blank) is none }
  for letter in ["x", "é", "e\u{301}", "𠮷"] {
    expect name_from(letter) == letter
    expect name_from(" {letter.repeat(60)} ") == letter.repeat(60)
    expect name_from(letter.repeat(61)) is none
  }

  expect name_from(" B. \u{a0} Rossi\t") == "B. Rossi"
}

test "a word for a sign makes another owner, and a space or a full stop doesn't" {
  expect key_of("Tanaka and Sons") != key_of("Tanaka & Sons")
  expect key_of("J. Ames") == key_of("James")
}

// Spaces, punctuation and symbols, and then what can't be seen, though Unicode calls some of it
// letters or accents.
const clutter = [
  " ",
  "\u{a0}",
  "\u{3000}",
  ".",
  ",",
  "'",
  "’",
  "\u{2bc}",
  "-",
  "–",
  "&",
  "?",
  "_",
  "≠",
  "❤\u{fe0f}",
  " \u{301}",
  "\u{1}",
  "\u{ad}",
  "\u{200b}",
  "\u{200d}",
  "\u{200e}",
  "\u{202a}",
  "\u{2060}",
  "\u{2800}",
  "\u{feff}",
  "\u{34f}",
  "\u{fe0f}",
  "\u{3164}",
  "\u{115f}",
  "\u{e0041}",
]

test "a name with no letter or digit that can be seen is blank" {
  for first in clutter {
    for second in clutter { expect name_from("{first}{second}") is none }
  }
}

// The same letters and digits, in any capitals and among any clutter.
pub fn disguised(name: Str, edit rng: random.Rng) -> Text {
  var typed = ""
  for letter in unicode.graphemes(name) {
    while rng.chance(0.3) { typed.add(clutter[rng.below(clutter.size)]) }
    cased = if rng.chance(0.5) { unicode.upper(letter) } else { unicode.lower(letter) }
    typed.add(if rng.chance(0.5) { unicode.nfd(cased) } else { cased })
  }

  while rng.chance(0.3) { typed.add(clutter[rng.below(clutter.size)]) }
  typed
}
