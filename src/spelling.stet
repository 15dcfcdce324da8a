// Gives each word one standard spelling, so that a search finds it however the reader or the
// journalist typed it.
import text_search
import unicode

pub const tatweel = '\u{640}'  // This only stretches an Arabic word.
const hamza_above = '\u{654}'

// Most words have only these, which have no accent or hamza, and so need none of Unicode's tables.
pub fn is_plain(c: Char) -> Bool {
  c is 'a'..='z' | 'A'..='Z' | '0'..='9' | '\u{627}'..='\u{63a}' | '\u{641}'..='\u{64a}'
}

// Unicode calls a few signs letters, though a reader sees them as standing beside a word.
pub table is_letter(c: Char) -> Bool {
  '\u{2b9}'..='\u{2bf}'    => false  // apostrophes
  '\u{2139}'               => false  // the emoji for information
  '\u{fdfa}' or '\u{fdfb}' => false  // honorifics that each stand for a whole phrase
  else                     => unicode.is_letter(c)
}

pub fn standard_spelling(typed: Str) -> Text {
  if typed.is_ascii() { return typed.lower_ascii() }
  var word = ""
  if typed.chars.all(c => is_plain(c)) {
    for c in typed.chars { word.push_char(standard_letter(c.lower_ascii())) }
    return word
  }

  // NFKD turns an accent or a hamza into a separate mark, which is then left out. It doesn't take
  // apart letters such as ø and ł, but `text_search.fold` knows those.
  decomposed = with_hamza_on_waw(unicode.nfkd(typed))
  for c in text_search.fold(unicode.fold_full(decomposed)).chars {
    if unicode.digit_value(c) is some(digit) {
      word.add_int(digit)
    } else if is_letter(c) and not is_arabic_modifier(c) {
      word.push_char(standard_letter(c))
    }
  }

  word
}

// A ئ or ء before و is another way to write ؤ, so it becomes the و that's under that one's hamza.
fn with_hamza_on_waw(take decomposed: Text) -> Text {
  if not decomposed.chars.any(c => c == 'ء' or c == hamza_above) { return decomposed }
  var chars = decomposed.char_list(), is_before_waw = false, has_hamza = false
  for edit c in reverse chars {
    if c == hamza_above { has_hamza = true }
    if not (unicode.is_digit(c) or is_letter(c)) or is_arabic_modifier(c) { continue }
    is_yeh = c is 'ي' | 'ى' | '\u{6cc}'  // The last is Persian.
    if is_before_waw and (c == 'ء' or (is_yeh and has_hamza)) { c = 'و' }
    is_before_waw = c == 'و'
    has_hamza = false
  }

  var respelled = ""
  for c in chars { respelled.push_char(c) }
  respelled
}

// Unicode calls these letters too: the tatweel, and the small waw and yehs that mark a long vowel.
fn is_arabic_modifier(c: Char) -> Bool {
  c == tatweel or (unicode.category(c) is :modifier_letter and unicode.script(c) is :arabic)
}

// Arabic letters that writers use in place of each other.
table standard_letter(letter: Char) -> Char {
  '\u{671}' => '\u{627}'  // alef wasla, as alef
  '\u{649}' => '\u{64a}'  // alef maksura, as yeh
  '\u{629}' => '\u{647}'  // teh marbuta, as heh
  else      => letter
}
