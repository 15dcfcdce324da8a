test "punctuation and symbols end a word" {
  expect split("Port strike: day-2, at Acme™!") == ["port", "strike", "day", "2", "at", "acme"]
  expect split("مطر، رياح؟ برد") == ["مطر", "رياح", "برد"]
  expect split("storm\u{200b}warning") == ["storm", "warning"]
}

test "the signs that Unicode calls letters end a word" {
  expect split("مولد النبي محمد\u{fdfa}") == ["مولد", "النبي", "محمد"]
  expect split("\u{2139}\u{fe0f}Storm warning") == ["storm", "warning"]
  expect split("Gaza\u{2bc}s port") == ["gaza", "s", "port"]
}

// The characters in one of Unicode's categories, or with one of its properties.
fn characters(property: Str) -> List<Char> {
  ranges = unicode.property_ranges(property) else panic("no such property")
  var found = List<Char>()
  for range in ranges.chunks(2) {
    for code in range[0]..=range[1] { found.push(Char.of(u32(code)) else panic("a surrogate")) }
  }

  found
}

test "no emoji, sign for a whole phrase or kind of apostrophe hides the words beside it" {
  emoji = characters("Extended_Pictographic")
  phrases = characters("Arabic").filter(c => unicode.words(unicode.nfkd("{c}")).size > 1)
  for sign in emoji + phrases + "'`´‘’′ʹʻʼʽʾʿ".char_list() {
    expect split("storm{sign}مطر") == ["storm", "مطر"]
  }
}

test "text without letters or digits has no words" {
  expect split(each("", " ", "?!", "\u{640}\u{640}", "\u{200f}", "\u{64e}")).is_empty()
}

test "case and accents are ignored" {
  expect split(each("CAFE", "Café", "cafe\u{301}")) == ["cafe"]
}

test "accents and marks that Unicode doesn't take apart are ignored" {
  expect split("Kılıçdaroğlu") == split("KILIÇDAROĞLU")
  expect split("Ørsted Łódź Đoković") == ["orsted", "lodz", "dokovic"]
  expect split("لَهُ\u{6e5}") == ["له"]
}

test "every Latin letter gives one standard word, whatever its case" {
  for letter in characters("Latin").filter(c => unicode.is_letter(c)) {
    typed = "{letter}"
    [word] = split(typed) else panic("{typed} isn't one word")
    for other in [unicode.upper(typed), unicode.lower(typed), word] {
      expect split(other) == [word]
    }
  }
}

test "the accented letters of European languages can all be typed on an English keyboard" {
  for letter in characters("Latin").filter(c => c <= '\u{17f}') {
    if letter is 'Þ' | 'þ' { continue }  // This is a letter of its own, and not one with a mark.
    expect split("{letter}") is [word] and word.is_ascii()
  }
}

test "no Arabic mark or modifier changes a word" {
  for mark in characters("scx=Arabic") {
    if unicode.category(mark) is :nonspacing_mark | :modifier_letter {
      expect split("مط{mark}ر") == ["مطر"]
    }
  }
}

test "Arabic vowel marks, stretching and direction marks are ignored" {
  expect split(each("مَطَرٌ", "مطـــر", "\u{200f}مطر\u{200f}", "\u{fee3}\u{fec4}\u{feae}")) == ["مطر"]
}

// A word of plain letters is spelled by a quicker route than one with a mark.
test "any letter or digit is the same with a vowel mark as without" {
  for letter in (characters("Arabic") + characters("ASCII")).filter(c => is_part_of_word(c)) {
    expect split("س{letter}") == split("سَ{letter}")
  }
}

test "Arabic letters that stand in for each other are the same" {
  expect split("إضراب أزمة آثار ٱتفاق") == split("اضراب ازمه اثار اتفاق")
  expect split("مستشفى") == split("مستشفي")
  expect split("ال\u{6a9}و\u{6cc}ت") == ["الكويت"]  // with a Persian kaf and yeh
}

// Every way to type ئ or ء, as one character or as several.
fn hamzas() -> List<Text> {
  single = characters("Arabic").map(c => "{c}").filter(typed => unicode.nfkc(typed) is "ئ" | "ء")
  single + ["ي", "ى", "\u{6cc}"].flat_map(yeh => ["{yeh}\u{654}", "{yeh}\u{64f}\u{654}"])
}

test "a ئ or ء before و is ؤ, however it's typed, and whatever marks stand between" {
  marks = characters("scx=Arabic").filter(c => unicode.category(c) is :nonspacing_mark)
  for between in ["", "ـ", "\u{064f}ــ", "\u{200f}"] + marks.map(mark => "{mark}") {
    for hamza in hamzas() { expect split("مس{hamza}{between}ول") == split("مسؤول") }
  }
}

test "before any letter but و, a ئ is ي and a ء stays" {
  for hamza in hamzas() {
    standard = if unicode.nfkc(hamza) == "ء" { "ء" } else { "ي" }
    for letter in "ابتثجحخدذرزسشصضطظعغفقكلمنهيa1".chars {
      expect split("س{hamza}{letter}و") == ["س{standard}{letter}و"]
    }

    expect split("س{hamza} و") == ["س{standard}", "و"]
  }

  expect split("رئيس مؤتمر أو عيون أيوب ضوء") == ["رييس", "موتمر", "او", "عيون", "ايوب", "ضوء"]
}

test "a ؤ after a hamza is a و like any other, so a word has one standard spelling" {
  for text in texts_of(["ء", "ئ", "ؤ", "و", "ي", "س"], 4) {
    respelled = text.replace("ئو", "ؤو").replace("ءو", "ؤو").replace("ؤ", "و")
    expect split(respelled) == split(text)
    for word in split(text) { expect split(word) == [word] }
  }
}

test "digits are the same in either script" { expect split("٢٠٢٧") == ["2027"] }

test "a subscript is a digit, but a superscript ends a word" {
  expect split("CO₂ levels rise") == ["co2", "levels", "rise"]
  expect only_word("CO₂") == "co2"
  expect split("1500 km²") == ["1500", "km"]
}

test "every subscript is the digit that it shows, and no superscript is" {
  for digit, subscript in "₀₁₂₃₄₅₆₇₈₉".char_list() {
    expect split("{subscript} h{subscript}o") == ["{digit}", "h{digit}o"]
  }

  for superscript in "⁰¹²³⁴⁵⁶⁷⁸⁹".chars { expect split("km{superscript}s") == ["km", "s"] }
}

test "initials are Latin, and have just a dot between each" {
  expect split(each("U.K.", "u.k", "Ü.K.", "U\u{308}.K", "Ｕ.Ｋ.", "U\u{200f}.\u{200e}K."))
    == ["uk"]
  expect split("J.K.Rowling, Ph.D.") == ["jk", "rowling", "ph", "d"]
  expect split(each("U. K.", "U..K", "U.\u{200f}.K", "U.\u{200b}K", "U,K")) == ["u", "k"]
  expect split("ق.م. Α.Ε. م.K") == ["ق", "م", "α", "ε", "م", "k"]
}

test "initials can stand behind Arabic prefixes, but not behind a word" {
  expect split("لـU.K. والـU.S.A") == split("لـUK والـUSA")
  expect split("فيتامينC.D") == ["فيتامينc", "d"]
}

test "a comma is ignored between a digit and exactly three more" {
  expect split(each("1,000,000", "١٬٠٠٠٬٠٠٠", "1٬000,٠٠٠", "1\u{200f},000,\u{200f}000"))
    == ["1000000"]
  expect split("1,00 1,2345 2.5 1، 000") == ["1", "00", "1", "2345", "2", "5", "1", "000"]
  expect split("و1,500km,000 1,000₂") == ["و1500km", "000", "1", "0002"]
}

// Every text that's made of at most `count` of the pieces.
fn texts_of(pieces: [Str], count: Size) -> List<Text> {
  if count == 0 { return [""] }
  [""] + texts_of(pieces, count - 1).flat_map(start => pieces.map(piece => start + piece))
}

// Takes out of ASCII text the dots and commas that belong to a word, judging each by its
// neighbours.
fn without_inner_marks(text: Str) -> Text {
  padded = "    {text}    "
  var kept = ""
  for at in 4..padded.size - 4 {
    is_inner = match padded[at] {
      '.' => is_lone_letter(padded, at - 1)
        and (is_lone_letter(padded, at + 1)
          or (padded[at - 2] == '.' and is_lone_letter(padded, at - 3) and padded[at + 1] == ' '))
      ',' => [-1, 1, 2, 3].all(step => padded[at + step].is_digit())
        and not padded[at + 4].is_digit()
      else => false
    }

    if not is_inner { kept.add(padded[at..at + 1]) }
  }

  kept
}

fn is_lone_letter(text: Str, at: Int) -> Bool {
  text[at].is_letter() and not [text[at - 1], text[at + 1]].any(c => c.is_letter() or c.is_digit())
}

test "a dot or comma outside initials and thousands ends a word, and can't be in a term" {
  for text in texts_of(["u", "1", "00", ".", ",", " ", "k.", ",000"], 5) {
    parts = without_inner_marks(text).split_in(ascii_set(" .,")).map(part => copy part)
    expect split(text) == parts.filter(part => not part.is_empty())
    expect only_word(text) == if parts is [word] and not word.is_empty() { word } else { none }
  }
}

test "splitting takes no prefix or ending off a word" {
  expect split("ports") != split("port")
  expect split("الميناء") != split("ميناء")
}

test "a standard spelling stays as it is" (text: Text) {
  for word in split(text) { expect split(word) == [word] }
}
