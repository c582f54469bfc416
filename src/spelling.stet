// Text as a reader sees it. What's pasted from a PDF or a web page often has no-break spaces and
// invisible characters, and the worker can't tell that they're there.
import unicode

// Two texts have the same key if they have the same words, whatever their case and spacing.
pub fn key(text: Str) -> Text {
  var seen = ""
  for char in text.chars {
    if char.is_space() or is_visible(char) { seen.push_char(char) }
  }

  unicode.name_key(unicode.words(seen).join(" "))
}

// Returns a name without the spaces around it, and its key, unless it's blank.
pub fn name_and_key(text: Str) -> (Text, Text)? {
  if is_blank(text) { return none }
  (Text(unicode.trim(text)), key(text))
}

pub fn is_blank(text: Str) -> Bool { not text.chars.any(char => is_visible(char)) }

// Says whether the text has no letter or digit, or is just a word for "none".
pub fn says_nothing(text: Str) -> Bool {
  not text.chars.any(char => is_letter_or_digit(char))
    or key(text) is ("none" | "no" | "nil" | "n/a" | "na" | "unknown")
}

// Some letters are invisible fillers, and some scripts' digits aren't decimal.
fn is_letter_or_digit(char: Char) -> Bool {
  is_numeral = unicode.category(char) is (:decimal_number | :letter_number | :other_number)
  is_visible(char) and (unicode.is_letter(char) or is_numeral)
}

fn is_visible(char: Char) -> Bool {
  not (char.is_space() or unicode.is_default_ignorable(char) or unicode.category(char) is :control)
}
