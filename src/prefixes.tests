// `typed` gives itself, the words of `others`, and nothing else.
fn expect_also(typed: Str, others: Str) {
  written = words.split(typed)
  expect words_given_by(written) == Set.of(written + words.split(others))
}

test "a conjunction, a preposition and the article come off in turn" {
  expect_also("وبالميناء", "بالميناء الميناء ميناء")
  expect_also("فكالميناء", "كالميناء الميناء ميناء")
  expect_also("والميناء", "الميناء ميناء")
  expect_also("ولميناء", "لميناء ميناء")
}

test "two lams are also a lam and the article, with or without a lam behind it" {
  expect_also("للميناء", "لميناء الميناء اللميناء ميناء")
  expect_also("وللميناء", "للميناء لميناء الميناء اللميناء ميناء")
  expect_also("للسد", "لسد السد اللسد سد")
  expect_also("للاعب", "لاعب الاعب اللاعب اعب")
  expect_also("للجنة", "لجنة الجنة اللجنة جنة")
  expect_also("للص", "الص اللص لص")
  expect_also("لل", "الل")
  expect_also("بللميناء", "للميناء")
}

test "prefixes only come off in order, and once each" {
  expect_also("البطاقة", "بطاقة")
  expect_also("بوزير", "وزير")
  expect_also("وفريق", "فريق")
  expect_also("بكتاب", "كتاب")
  expect_also("الألغام", "ألغام")
}

test "three letters or digits have to be left, or two behind the article" {
  expect_also("السد", "سد")
  expect_also("والد", "الد")
  expect_also("ومطر", "مطر")
  expect_also("وم12", "م12")
  expect_also("الم5", "م5")
  expect_also(each("فسد", "الم", "ال", "و", ""), "")
}

test "what's left may be of any length if it starts with a digit or a letter from a to z" {
  expect_also("لـG7", "g7")
  expect_also("لـG20", "g20")
  expect_also("الـ5G", "5g")
  expect_also("ب٢٠", "20")
  expect_also("و٢٠٢٧", "2027")
  expect_also("والـ5", "الـ5 5")
  expect_also("و5م", "5م")
  expect_also("بـÉ", "e")
  expect_also(each("وم5", "لـΩ", "لـþ"), "")
}

test "prefixes are found, and letters counted, in the standard spelling" {
  expect_also("بِٱلْمِينَاءِ", "الميناء ميناء")
  expect_also("\u{6a9}ميناء", "ميناء")  // with a Persian kaf
  expect_also("\u{fefb}عب", "اعب")      // with lam and alef as one character
  expect_also("فَسَـــدَ", "")
}
