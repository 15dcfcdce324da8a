// These go through `split`, since a character is only respelled if it's also part of a word.
import ./words { characters, split, texts_of }

test "case and accents are ignored" {
  expect split(each("CAFE", "Café", "cafe\u{301}")) == ["cafe"]
}

test "accents and marks that Unicode doesn't take apart are ignored" {
  expect split("Kılıçdaroğlu") == split("KILIÇDAROĞLU")
  expect split("Ørsted Łódź Đoković") == ["orsted", "lodz", "dokovic"]
  expect split("لَهُ\u{6e5}") == ["له"]
}

test "every Latin letter gives one standard word, whatever its case" {
  for letter in characters("Latin").filter(c => unicode.is_letter(c)) {
    typed = "{letter}"
    [word] = split(typed) else panic("{typed} isn't one word")
    for other in [unicode.upper(typed), unicode.lower(typed), word] {
      expect split(other) == [word]
    }
  }
}

test "the accented letters of European languages can all be typed on an English keyboard" {
  for letter in characters("Latin").filter(c => c <= '\u{17f}') {
    if letter is 'Þ' | 'þ' { continue }  // This is a letter of its own, and not one with a mark.
    expect split("{letter}") is [word] and word.is_ascii()
  }
}

test "no Arabic mark or modifier changes a word" {
  for mark in characters("scx=Arabic") {
    if unicode.category(mark) is :nonspacing_mark | :modifier_letter {
      expect split("مط{mark}ر") == ["مطر"]
    }
  }
}

test "Arabic vowel marks, stretching and direction marks are ignored" {
  expect split(each("مَطَرٌ", "مطـــر", "\u{200f}مطر\u{200f}", "\u{fee3}\u{fec4}\u{feae}")) == ["مطر"]
}

test "Arabic letters that stand in for each other are the same" {
  expect split("إضراب أزمة آثار ٱتفاق") == split("اضراب ازمه اثار اتفاق")
  expect split("مستشفى") == split("مستشفي")
  expect split("ال\u{6a9}و\u{6cc}ت") == ["الكويت"]  // with a Persian kaf and yeh
}

// Every way to type ئ or ء, as one character or as several.
fn hamzas() -> List<Text> {
  single = characters("Arabic").map(c => "{c}").filter(typed => unicode.nfkc(typed) is "ئ" | "ء")
  single + ["ي", "ى", "\u{6cc}"].flat_map(yeh => ["{yeh}\u{654}", "{yeh}\u{64f}\u{654}"])
}

test "a ئ or ء before و is ؤ, however it's typed, and whatever marks stand between" {
  marks = characters("scx=Arabic").filter(c => unicode.category(c) is :nonspacing_mark)
  for between in ["", "ـ", "\u{064f}ــ", "\u{200f}"] + marks.map(mark => "{mark}") {
    for hamza in hamzas() { expect split("مس{hamza}{between}ول") == split("مسؤول") }
  }
}

test "before any letter but و, a ئ is ي and a ء stays" {
  for hamza in hamzas() {
    standard = if unicode.nfkc(hamza) == "ء" { "ء" } else { "ي" }
    for letter in "ابتثجحخدذرزسشصضطظعغفقكلمنهيa1".chars {
      expect split("س{hamza}{letter}و") == ["س{standard}{letter}و"]
    }

    expect split("س{hamza} و") == ["س{standard}", "و"]
  }

  expect split("رئيس مؤتمر أو عيون أيوب ضوء") == ["رييس", "موتمر", "او", "عيون", "ايوب", "ضوء"]
}

test "a ؤ after a hamza is a و like any other, so a word has one standard spelling" {
  for text in texts_of(["ء", "ئ", "ؤ", "و", "ي", "س"], 4) {
    respelled = text.replace("ئو", "ؤو").replace("ءو", "ؤو").replace("ؤ", "و")
    expect split(respelled) == split(text)
    for word in split(text) { expect split(word) == [word] }
  }
}

test "digits are the same in either script" { expect split("٢٠٢٧") == ["2027"] }

test "a standard spelling stays as it is" (text: Text) {
  for word in split(text) { expect split(word) == [word] }
}

test "the shortcuts for plain words give the same spelling as the whole rule" {
  plain = (characters("ASCII") + characters("Arabic")).filter(c => is_plain(c))
  for first in plain {
    for second in plain {
      expect standard_spelling("{first}{second}") == spell_any("{first}{second}")
    }
  }
}
