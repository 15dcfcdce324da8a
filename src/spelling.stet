// Gives each word one standard spelling, so that a search finds it however the reader or the
// journalist typed it.
import text_search
import unicode

pub const tatweel = '\u{640}'  // This only stretches an Arabic word.
const hamza_above = '\u{654}'

// `spell_any` is the rule. The two shortcuts give the same spelling, and are only here for speed,
// since most words need none of Unicode's tables.
pub fn standard_spelling(typed: Str) -> Text {
  if typed.is_ascii() { return typed.lower_ascii() }
  if typed.chars.all(c => is_plain(c)) { spell_plain(typed) } else { spell_any(typed) }
}

// An ASCII letter or digit, or an Arabic letter that has no mark to take off.
pub fn is_plain(c: Char) -> Bool {
  c is 'a'..='z' | 'A'..='Z' | '0'..='9' | '\u{627}'..='\u{63a}' | '\u{641}'..='\u{64a}'
}

fn spell_plain(typed: Str) -> Text {
  var word = ""
  for c in typed.chars { word.push_char(standard_letter(c.lower_ascii())) }
  word
}

// NFKD turns an accent or a hamza into a separate mark, which is then left out. It doesn't take
// apart letters such as ø and ł, but `text_search.fold` knows those.
fn spell_any(typed: Str) -> Text {
  decomposed = with_hamza_on_waw(unicode.nfkd(typed))
  var word = ""
  for c in text_search.fold(unicode.fold_full(decomposed)).chars {
    if standard_char(c) is some(kept) { word.push_char(kept) }
  }

  word
}

// A ئ or ء before و is another way to write ؤ, so it becomes the و that's under that one's hamza.
fn with_hamza_on_waw(take decomposed: Text) -> Text {
  if not decomposed.chars.any(c => c == 'ء' or c == hamza_above) { return decomposed }
  var chars = decomposed.char_list(), is_before_waw = false, has_hamza = false

  // This goes backwards because all that decides a letter comes after it: its own hamza mark, and
  // the next letter, which may itself have just become a و.
  for edit c in reverse chars {
    if c == hamza_above { has_hamza = true }
    letter = standard_char(c) else continue
    if is_before_waw and (letter == 'ء' or (letter == 'ي' and has_hamza)) { c = 'و' }
    is_before_waw = c == 'و'
    has_hamza = false
  }

  var respelled = ""
  for c in chars { respelled.push_char(c) }
  respelled
}

// Returns none for a character that a standard spelling leaves out, such as a vowel mark.
fn standard_char(c: Char) -> Char? {
  if unicode.digit_value(c) is some(digit) { return Char(u8(digit) + '0') }
  if is_letter(c) and not is_arabic_modifier(c) { standard_letter(c) } else { none }
}

// Unicode calls a few signs letters, though a reader sees them as standing beside a word.
pub table is_letter(c: Char) -> Bool {
  '\u{2b9}'..='\u{2bf}'    => false  // apostrophes
  '\u{2139}'               => false  // the emoji for information
  '\u{fdfa}' or '\u{fdfb}' => false  // honorifics that each stand for a whole phrase
  else                     => unicode.is_letter(c)
}

// Unicode calls these letters too: the tatweel, and the small waw and yehs that mark a long vowel.
fn is_arabic_modifier(c: Char) -> Bool {
  c == tatweel or (unicode.category(c) is :modifier_letter and unicode.script(c) is :arabic)
}

// Arabic letters that writers use in place of each other.
table standard_letter(letter: Char) -> Char {
  '\u{671}' => '\u{627}'  // alef wasla, as alef
  '\u{649}' => '\u{64a}'  // alef maksura, as yeh
  '\u{6cc}' => '\u{64a}'  // Persian yeh, as yeh
  '\u{629}' => '\u{647}'  // teh marbuta, as heh
  else      => letter
}
