// Arabic joins its article, and some conjunctions and prepositions, to the front of a word.
// Spelling can't tell those from a word's own first letters, so a story has every word that might
// be behind them. All of the text here is in the standard spelling.
import ./words { Word }

// A story in which one of `written` appears has `word`.
pub spec fn any_gives(written: [Word], word: Word) -> Bool {
  any whole in written { gives(whole, word) }
}

// This puts prefixes on, so that it shares nothing with code that takes them off.
spec fn gives(whole: Word, word: Word) -> Bool {
  whole == word or any conjunction in ["", "و", "ف"] { is_joined(whole, conjunction, word) }
}

// `whole` is the conjunction, then any later prefixes that may be taken off, and then `word`.
spec fn is_joined(whole: [u8], conjunction: [u8], word: Word) -> Bool {
  no_article = any prefix in ["", "ب", "ك", "ل"] { whole == conjunction + prefix + word }
  added_article = any prefix in ["ال", "بال", "كال", "لال", "لل"] {
    whole == conjunction + prefix + word
  }

  // A word that starts with the article loses its alef after the preposition lam.
  own_article = word.starts_with("ال") and whole == conjunction + "لل" + word.bytes["ال".size..]
  (word.char_count() >= 3 and (no_article or own_article))
    or (word.char_count() >= 2 and added_article)
}
