// The characters in one of Unicode's categories, or with one of its properties.
pub fn characters(property: Str) -> List<Char> {
  ranges = unicode.property_ranges(property) else panic("no such property")
  var found = List<Char>()
  for range in ranges.chunks(2) {
    for code in range[0]..=range[1] { found.push(Char.of(u32(code)) else panic("a surrogate")) }
  }

  found
}

// Every text that's made of at most `count` of the pieces.
pub fn texts_of(pieces: [Str], count: Size) -> List<Text> {
  if count == 0 { return [""] }
  [""] + texts_of(pieces, count - 1).flat_map(start => pieces.map(piece => start + piece))
}

test "punctuation and symbols end a word" {
  expect split("Port strike: day-2, at Acme™!") == ["port", "strike", "day", "2", "at", "acme"]
  expect split("مطر، رياح؟ برد") == ["مطر", "رياح", "برد"]
  expect split("storm\u{200b}warning") == ["storm", "warning"]
}

test "the signs that Unicode calls letters end a word" {
  expect split("مولد النبي محمد\u{fdfa}") == ["مولد", "النبي", "محمد"]
  expect split("\u{2139}\u{fe0f}Storm warning") == ["storm", "warning"]
  expect split("Gaza\u{2bc}s port") == ["gaza", "s", "port"]
}

test "no emoji, sign for a whole phrase or kind of apostrophe hides the words beside it" {
  emoji = characters("Extended_Pictographic")
  phrases = characters("Arabic").filter(c => unicode.words(unicode.nfkd("{c}")).size > 1)
  for sign in emoji + phrases + "'`´‘’′ʹʻʼʽʾʿ".char_list() {
    expect split("storm{sign}مطر") == ["storm", "مطر"]
  }
}

test "text without letters or digits has no words" {
  expect split(each("", " ", "?!", "\u{640}\u{640}", "\u{200f}", "\u{64e}")).is_empty()
}

// A word of plain letters is read by a quicker route than one with a mark.
test "any letter or digit is the same with a vowel mark as without" {
  for letter in (characters("Arabic") + characters("ASCII")).filter(c => is_part_of_word(c)) {
    expect split("س{letter}") == split("سَ{letter}")
  }
}

test "a subscript is a digit, but a superscript ends a word" {
  expect split("CO₂ levels rise") == ["co2", "levels", "rise"]
  expect only_word("CO₂") == "co2"
  expect split("1500 km²") == ["1500", "km"]
}

test "every subscript is the digit that it shows, and no superscript is" {
  for digit, subscript in "₀₁₂₃₄₅₆₇₈₉".char_list() {
    expect split("{subscript} h{subscript}o") == ["{digit}", "h{digit}o"]
  }

  for superscript in "⁰¹²³⁴⁵⁶⁷⁸⁹".chars { expect split("km{superscript}s") == ["km", "s"] }
}

test "initials are Latin, and have just a dot between each" {
  expect split(each("U.K.", "u.k", "Ü.K.", "U\u{308}.K", "Ｕ.Ｋ.", "U\u{200f}.\u{200e}K."))
    == ["uk"]
  expect split("J.K.Rowling, Ph.D.") == ["jk", "rowling", "ph", "d"]
  expect split(each("U. K.", "U..K", "U.\u{200f}.K", "U.\u{200b}K", "U,K")) == ["u", "k"]
  expect split("ق.م. Α.Ε. م.K") == ["ق", "م", "α", "ε", "م", "k"]
}

test "initials can stand behind Arabic prefixes, but not behind a word" {
  expect split("لـU.K. والـU.S.A") == split("لـUK والـUSA")
  expect split("فيتامينC.D") == ["فيتامينc", "d"]
}

test "a comma is ignored between a digit and exactly three more" {
  expect split(each("1,000,000", "١٬٠٠٠٬٠٠٠", "1٬000,٠٠٠", "1\u{200f},000,\u{200f}000"))
    == ["1000000"]
  expect split("1,00 1,2345 2.5 1، 000") == ["1", "00", "1", "2345", "2", "5", "1", "000"]
  expect split("و1,500km,000 1,000₂") == ["و1500km", "000", "1", "0002"]
}

// Takes out of ASCII text the dots and commas that belong to a word, judging each by its
// neighbours.
fn without_inner_marks(text: Str) -> Text {
  padded = "    {text}    "
  var kept = ""
  for at in 4..padded.size - 4 {
    is_inner = match padded[at] {
      '.' => is_lone_letter(padded, at - 1)
        and (is_lone_letter(padded, at + 1)
          or (padded[at - 2] == '.' and is_lone_letter(padded, at - 3) and padded[at + 1] == ' '))
      ',' => [-1, 1, 2, 3].all(step => padded[at + step].is_digit())
        and not padded[at + 4].is_digit()
      else => false
    }

    if not is_inner { kept.add(padded[at..at + 1]) }
  }

  kept
}

fn is_lone_letter(text: Str, at: Int) -> Bool {
  text[at].is_letter() and not [text[at - 1], text[at + 1]].any(c => c.is_letter() or c.is_digit())
}

test "a dot or comma outside initials and thousands ends a word, and can't be in a term" {
  for text in texts_of(["u", "1", "00", ".", ",", " ", "k.", ",000"], 5) {
    parts = without_inner_marks(text).split_in(ascii_set(" .,")).map(part => copy part)
    expect split(text) == parts.filter(part => not part.is_empty())
    expect only_word(text) == if parts is [word] and not word.is_empty() { word } else { none }
  }
}

test "splitting takes no prefix or ending off a word" {
  expect split("ports") != split("port")
  expect split("الميناء") != split("ميناء")
}
