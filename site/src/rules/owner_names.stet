// What can be an owner's name, and when two names are one owner.
import unicode

// Names are the same owner just when they have the same key.
pub fn key_of(name: Str) -> Text { unicode.name_key(letters_and_digits(name)) }

// Those that can be seen, with their accents.
fn letters_and_digits(name: Str) -> Text {
  var kept = "", is_on_letter = false
  for character in name.chars {
    if unicode.is_default_ignorable(character) { continue }

    // An accent is kept or dropped with whatever it's on.
    if unicode.mark_category(character) is none { is_on_letter = is_letter_or_digit(character) }
    if is_on_letter { kept.push_char(character) }
  }

  kept
}

fn is_letter_or_digit(character: Char) -> Bool {
  // Unicode counts these as letters, but on the page they're apostrophes.
  if character is '\u{2b9}'..='\u{2bf}' { return false }
  unicode.is_letter(character)
    or unicode.category(character) is :decimal_number | :letter_number | :other_number
}

// A letter and its accents are one character.
pub type Name = Text
  where unicode.grapheme_count(it) <= 60 and not letters_and_digits(it).is_empty()

// Spare spaces don't show on the page, so they aren't kept or counted.
pub fn name_from(typed: Str) -> Name? { Name.of(unicode.words(typed).join(" ")) }
