test "punctuation and symbols end a word" {
  expect split("Port strike: day-2, at Acme™!") == ["port", "strike", "day", "2", "at", "acme"]
  expect split("مطر، رياح؟ برد") == ["مطر", "رياح", "برد"]
  expect split("storm\u{200b}warning") == ["storm", "warning"]
}

test "so do the signs that Unicode calls letters" {
  expect split("مولد النبي محمد\u{fdfa}") == ["مولد", "النبي", "محمد"]
  expect split("\u{2139}\u{fe0f}Storm warning") == ["storm", "warning"]
  expect split("Gaza\u{2bc}s port") == ["gaza", "s", "port"]
}

test "text without letters or digits has no words" {
  expect split(each("", " ", "?!", "\u{640}\u{640}", "\u{200f}", "\u{64e}")).is_empty()
}

test "case and accents are ignored" {
  expect split(each("CAFE", "Café", "cafe\u{301}")) == ["cafe"]
}

test "Arabic vowel marks, stretching and direction marks are ignored" {
  expect split(each("مَطَرٌ", "مطـــر", "\u{200f}مطر\u{200f}", "\u{fee3}\u{fec4}\u{feae}")) == ["مطر"]
}

test "Arabic letters that stand in for each other are the same" {
  expect split("إضراب أزمة آثار ٱتفاق") == split("اضراب ازمه اثار اتفاق")
  expect split("مستشفى") == split("مستشفي")
}

test "digits are the same in either script" { expect split("٢٠٢٧") == ["2027"] }

test "words match whole" {
  expect split("ports") != split("port")
  expect split("الميناء") != split("ميناء")
}

test "a standard spelling stays as it is" (text: Text) {
  for word in split(text) { expect split(word) == [word] }
}
