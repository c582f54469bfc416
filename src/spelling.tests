// Ranks, references and citations go by what a reader sees, however they were typed or pasted.
import unicode
import ./account { rebuild }
import ./conflict { Conflict }
import ./credits { Authority }
import ./ranks { Rank }
import ./records { Records }
import ./samples { ben, minimum, rank, transfer }
import ./transfers { Citation, Evidence }

// Any two of these are different words, though some are close.
table Word   | lower: Str   | upper: Str {
  able       | "able"       | "ABLE"
  seaman     | "seaman"     | "SEAMAN"
  ableseaman | "ableseaman" | "ABLESEAMAN"
  maitre     | "maitre"     | "MAITRE"
  accented   | "maître"     | "MAI\u{302}TRE"
  second     | "2/o"        | "2/O"
  third      | "3/o"        | "3/O"
}

type Pick = Int where 0 <= it <= 999

// How a text was typed. Each pick chooses a character of some kind.
data Typing { is_upper: Bool, space: Pick, more_spaces: List<Pick>, unseen: List<Pick> }

fn char_with(property: Str, pick: Pick) -> Char {
  ranges = unicode.property_ranges(property) else panic("Unicode has the property")
  at = 2 * (pick % (ranges.size / 2))
  code = ranges[at] + pick / (ranges.size / 2) % (ranges[at + 1] - ranges[at] + 1)
  Char.of(u32(code)) else panic("it isn't a surrogate")
}

fn unseen_char(pick: Pick) -> Char {
  control = char_with("Cc", pick)
  if pick % 3 == 0 and not control.is_space() { return control }
  char_with("Default_Ignorable_Code_Point", pick)
}

fn Typing.text_of(self, words: [Word]) -> Text {
  @typed(words.map(word => if @is_upper { word.upper } else { word.lower }))
}

// Puts spaces around the words, and scatters the unseen characters through it all.
fn Typing.typed(self, words: [Str]) -> Text {
  padding = @more_spaces.map(pick => "{char_with("White_Space", pick)}").join("")
  gap = "{char_with("White_Space", @space)}{padding}"
  spelled = words.join(gap)
  var chars = "{padding}{spelled}{padding}".char_list()
  for pick in @unseen { chars.insert(pick % (chars.size + 1), unseen_char(pick)) }
  chars.map(char => "{char}").join("")
}

// The other text often has the same words, or all but one.
data Pair {
  first: Word,
  rest: List<Word>,
  other_first: Word?,
  typing: Typing,
  other_typing: Typing,
}

fn Pair.one(self) -> Text { @typing.text_of([@first] + @rest) }
fn Pair.other(self) -> Text { @other_typing.text_of([@other_first else @first] + @rest) }
fn Pair.reads_the_same(self) -> Bool { (@other_first else @first) == @first }

test "a minimum counts just when its rank reads the same as the one served" (pair: Pair) {
  var records = Records { ..ben(), contracts: [] }
  records.service.rank = rank(pair.one())
  records.minimums = [minimum(pair.one(), 700), minimum(pair.other(), 1200)]
  expect rebuild(records).months[0].wages == if pair.reads_the_same() { 1200 } else { 700 }
}

test "two transfers are one just when their references read the same" (pair: Pair) {
  var records = Records { ..ben(), contracts: [] }
  records.transfers = [transfer(pair.one(), 100, [100]), transfer(pair.other(), 100, [100])]
  if pair.reads_the_same() {
    expect rebuild(records) fails Conflict.repeated_transfer(pair.other())
  } else {
    expect rebuild(records).settlement.received_at_home == 200
  }
}

test "a rank or a citation is blank just when it has no word" (word: Word?, typing: Typing) {
  text = typing.text_of(if word is some(one) { [one] } else { [] })
  expect (Rank.read(text) is none) == (word is none)
  expect (Citation.of(text) is none) == (word is none)
  expect (Authority.of(text) is none) == (word is none)
  expect (Evidence.of(text) is none) == (word is none)
}

test "a word for none is no authority or evidence, however it's typed" (typing: Typing) {
  for word in ["none", "no", "nil", "n/a", "na", "unknown"] {
    spelled = if typing.is_upper { word.upper_ascii() } else { copy word }
    text = typing.typed([spelled])
    expect Authority.of(text) is none and Evidence.of(text) is none
    expect Citation.of(text) is not none

    longer = typing.typed([spelled, "7"])
    expect Authority.of(longer) is not none and Evidence.of(longer) is not none
  }
}

test "an authority or evidence needs a letter or a digit that can be seen" {
  for text in ["-", "\u{2014}", "?!", "§", "\u{2800}", "\u{3164}", "-\u{3164}", "\u{345}", "✓"] {
    expect says_nothing(text)
  }

  for text in ["7", "§ 7", "x", "船员法", "закон", "٧", "፯", "Ⅶ", "None.", "nada"] {
    expect not says_nothing(text)
  }
}

expect not rank("able seaman").matches(rank("ableseaman"))
