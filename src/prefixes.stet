// Arabic joins its article, and some conjunctions and prepositions, to the front of a word.
// Spelling can't tell those from a word's own first letters, so a story has every word that might
// be behind them. All of the text here is in the standard spelling.
import ./words { Word }

// A story in which one of `written` appears has `word`.
pub spec fn any_gives(written: [Word], word: Word) -> Bool {
  any whole in written { gives(whole, word) }
}

// This puts prefixes on, so that it shares nothing with code that takes them off.
spec fn gives(whole: Word, word: Word) -> Bool {
  whole == word or any conjunction in ["", "و", "ف"] { is_joined(whole, conjunction, word) }
}

// `whole` is the conjunction, then any later prefixes that may be taken off, and then `word`.
spec fn is_joined(whole: [u8], conjunction: [u8], word: Word) -> Bool {
  no_article = any prefix in ["", "ب", "ك", "ل"] { whole == conjunction + prefix + word }
  added_article = any prefix in ["ال", "بال", "كال", "لال", "لل"] {
    whole == conjunction + prefix + word
  }

  // After the preposition lam, the article loses its alef, and its lam too if another follows.
  lost_article = word.starts_with("ل") and whole == conjunction + "ل" + word
  own_article = any start in ["ال", "الل"] {
    word.starts_with(start) and whole == conjunction + "لل" + word.bytes[start.size..]
  }

  (may_be_left(word, 3) and (no_article or own_article))
    or (may_be_left(word, 2) and (added_article or lost_article))
}

spec fn may_be_left(word: Word, min_letters: Int) -> Bool {
  word.char_count() >= min_letters or (word.size > 0 and word[0] is '0'..='9' | 'a'..='z')
}

// Returns the words of a story in which these are written.
pub fn words_given_by(written: [Word]) -> Set<Word> {
  claim every word: Word { result.has(word) == any_gives(written, word) }

  // No word is lost, and English text gains none.
  claim every word in written { result.has(word) }
  claim if written.all(word => word.is_ascii()) {
    every word in result { written.has(word) }
  }

  var found = Set<Word>()
  for whole in written { add_forms(whole, edit found) }
  found
}

fn add_forms(whole: Word, edit found: Set<Word>) {
  claim every word: Word {
    found.has(word) == ((old found).has(word) or gives(whole, word))
  }

  found.add(whole)
  if whole.is_ascii() { return }  // This saves adding an English word twice.
  add_after_conjunction(whole, edit found)
  rest = whole.strip_prefix("و") else whole.strip_prefix("ف")
  if rest is some(left) { add_after_conjunction(left, edit found) }
}

// `text` is what's left once the conjunction has been taken off or skipped.
fn add_after_conjunction(text: Str, edit found: Set<Word>) {
  claim every word: Word {
    found.has(word) == ((old found).has(word) or is_joined(text, "", word))
  }

  add_after_preposition(text, edit found)
  rest = text.strip_prefix("ب") else text.strip_prefix("ك") else text.strip_prefix("ل")
  if rest is some(left) { add_after_preposition(left, edit found) }
  if text.strip_prefix("لل") is some(bare) {
    add_after_preposition("ال" + bare, edit found)
    add_after_preposition("الل" + bare, edit found)
  }
}

// `text` is what's left once the preposition has been taken off or skipped too.
fn add_after_preposition(text: Str, edit found: Set<Word>) {
  claim every word: Word {
    found.has(word)
      == ((old found).has(word)
        or (may_be_left(word, 3) and text == word)
        or (may_be_left(word, 2) and text == "ال" + word))
  }

  if can_stand_alone(text, 3) { found.add(text) }
  if text.strip_prefix("ال") is some(bare) and can_stand_alone(bare, 2) { found.add(bare) }
}

// A short Arabic remainder is more likely the end of a word than a word of its own. A number or a
// Latin word can't be the end of an Arabic one, so any length will do for those.
fn can_stand_alone(left: Str, min_letters: Int) -> Bool {
  left.get(0) is some('0'..='9' | 'a'..='z') or left.char_count() >= min_letters
}
