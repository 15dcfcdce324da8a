// Splits Arabic and English text into words, in a standard spelling, so that a search finds a word
// however the reader or the journalist typed it.
import text_search
import unicode

// A word in its standard spelling.
pub type Word = Text

const tatweel = '\u{640}'  // This only stretches an Arabic word.
const zero_width_space = '\u{200b}'

// Returns the words of `text` in order, with any repeats.
pub fn split(text: Str) -> List<Word> {
  unicode
    .split_where(text, c => not is_part_of_word(c))
    .map(typed => standard_spelling(typed))
    .filter(word => not word.is_empty())
}

// Returns none unless `text` is one word and nothing else.
pub fn only_word(text: Str) -> Word? {
  // With no letter before it, a tatweel is being used as a dash.
  if text.starts_with("{tatweel}") or not text.chars.all(c => is_part_of_word(c)) { return none }
  [word] = split(text) else return none
  word
}

// Vowel marks and invisible characters, such as direction marks, don't end a word.
fn is_part_of_word(c: Char) -> Bool {
  is_letter(c)
    or unicode.is_digit(c)
    or c is '₀'..='₉'
    or (unicode.category(c) is :nonspacing_mark | :format and c != zero_width_space)
}

// Unicode calls a few signs letters, though a reader sees them as standing beside a word.
table is_letter(c: Char) -> Bool {
  '\u{2b9}'..='\u{2bf}'    => false  // apostrophes
  '\u{2139}'               => false  // the emoji for information
  '\u{fdfa}' or '\u{fdfb}' => false  // honorifics that each stand for a whole phrase
  else                     => unicode.is_letter(c)
}

fn standard_spelling(typed: Str) -> Word {
  if typed.is_ascii() { return typed.lower_ascii() }

  // NFKD turns an accent or a hamza into a separate mark, which is then left out. It doesn't take
  // apart letters such as ø and ł, but `text_search.fold` knows those.
  var word = ""
  for c in text_search.fold(unicode.fold_full(unicode.nfkd(typed))).chars {
    if unicode.digit_value(c) is some(digit) {
      word.add_int(digit)
    } else if is_letter(c) and not is_arabic_modifier(c) {
      word.push_char(standard_letter(c))
    }
  }

  word
}

// Unicode calls these letters too: the tatweel, and the small waw and yehs that mark a long vowel.
fn is_arabic_modifier(c: Char) -> Bool {
  c == tatweel or (unicode.category(c) is :modifier_letter and unicode.script(c) is :arabic)
}

// Arabic letters that writers use in place of each other.
table standard_letter(letter: Char) -> Char {
  '\u{671}' => '\u{627}'  // alef wasla, as alef
  '\u{649}' => '\u{64a}'  // alef maksura, as yeh
  '\u{629}' => '\u{647}'  // teh marbuta, as heh
  else      => letter
}
