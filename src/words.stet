// Splits Arabic and English text into words, in a standard spelling, so that a search finds a word
// however the reader or the journalist typed it.
import text_search
import unicode
import ./prefixes

// A word in its standard spelling.
pub type Word = Text

const digits = ascii_set("0123456789")
const hamza_above = '\u{654}'
const tatweel = '\u{640}'  // This only stretches an Arabic word.
const zero_width_space = '\u{200b}'

// Returns the words of `text` in order, with any repeats.
pub fn split(text: Str) -> List<Word> {
  claim terminates

  var found = List<Word>(), rest = text
  loop {
    word = read_word(edit rest)
    if not word.is_empty() { found.push(word) }
    (_, separator_size) = rest.decode_char(0) else return found
    rest = rest[separator_size..]
  }
}

// Returns none unless `text` is one word and nothing else.
pub fn only_word(text: Str) -> Word? {
  // With no letter before it, a tatweel is being used as a dash.
  if text.starts_with("{tatweel}") { return none }
  var rest = text
  word = read_word(edit rest)

  // Only initials have a dot inside them, and they may have a last one too.
  is_all_read = rest.is_empty() or (rest == "." and text.count(".") > 1)
  if is_all_read and not word.is_empty() { word } else { none }
}

// Takes a word off the front of `rest`, with any dots or commas that are inside it. The word is
// empty if no letter or digit is there.
fn read_word(edit rest: Str) -> Word {
  var word = read_run(edit rest)
  if rest.starts_with(".") and gives_initial(word) { return word + read_more_initials(edit rest) }
  while word.bytes.last() is some('0'..='9') and read_thousands(edit rest) is some(run) {
    word.add(run)
  }

  word
}

// Takes `.K` from what follows the U of U.K.
fn read_more_initials(edit rest: Str) -> Text {
  var initials = ""
  while rest.strip_prefix(".") is some(after_dot) {
    var ahead = after_dot
    run = read_run(edit ahead)
    if not is_initial(run) { break }
    initials.add(run)
    rest = ahead
  }

  initials
}

fn is_initial(word: Word) -> Bool {
  word.char_count() == 1 and word.chars.all(c => unicode.script(c) is :latin)
}

// The first initial may be behind Arabic prefixes, so that لـU.K. is the same as لـUK.
fn gives_initial(word: Word) -> Bool {
  if word.is_ascii() { return is_initial(word) }
  prefixes.words_given_by([word]).any(given => is_initial(given))
}

// Takes a comma, or an Arabic thousands separator, if exactly three digits follow it.
fn read_thousands(edit rest: Str) -> Text? {
  var ahead = try (rest.strip_prefix(",") else rest.strip_prefix("\u{66c}"))
  run = read_run(edit ahead)
  if run.bytes.skip(0, digits) != 3 { return none }
  rest = ahead
  run
}

// Takes letters and digits off the front of `rest`, and returns them in the standard spelling.
fn read_run(edit rest: Str) -> Text {
  (typed, after) = unicode.split_prefix_where(rest, c => is_part_of_word(c))
  rest = after
  standard_spelling(typed)
}

// Vowel marks and invisible characters, such as direction marks, don't end a word.
fn is_part_of_word(c: Char) -> Bool {
  if c < '\u{80}' { return is_plain(c) }
  is_plain(c)
    or is_letter(c)
    or unicode.is_digit(c)
    or c is '₀'..='₉'
    or (unicode.category(c) is :nonspacing_mark | :format and c != zero_width_space)
}

// Most words have only these, which have no accent or hamza, and so need none of Unicode's tables.
fn is_plain(c: Char) -> Bool {
  c is 'a'..='z' | 'A'..='Z' | '0'..='9' | '\u{627}'..='\u{63a}' | '\u{641}'..='\u{64a}'
}

// Unicode calls a few signs letters, though a reader sees them as standing beside a word.
table is_letter(c: Char) -> Bool {
  '\u{2b9}'..='\u{2bf}'    => false  // apostrophes
  '\u{2139}'               => false  // the emoji for information
  '\u{fdfa}' or '\u{fdfb}' => false  // honorifics that each stand for a whole phrase
  else                     => unicode.is_letter(c)
}

fn standard_spelling(typed: Str) -> Word {
  if typed.is_ascii() { return typed.lower_ascii() }
  var word = ""
  if typed.chars.all(c => is_plain(c)) {
    for c in typed.chars { word.push_char(standard_letter(c.lower_ascii())) }
    return word
  }

  // NFKD turns an accent or a hamza into a separate mark, which is then left out. It doesn't take
  // apart letters such as ø and ł, but `text_search.fold` knows those.
  decomposed = with_hamza_on_waw(unicode.nfkd(typed))
  for c in text_search.fold(unicode.fold_full(decomposed)).chars {
    if unicode.digit_value(c) is some(digit) {
      word.add_int(digit)
    } else if is_letter(c) and not is_arabic_modifier(c) {
      word.push_char(standard_letter(c))
    }
  }

  word
}

// A ئ or ء before و is another way to write ؤ, so it becomes the و that's under that one's hamza.
fn with_hamza_on_waw(take decomposed: Text) -> Text {
  if not decomposed.chars.any(c => c == 'ء' or c == hamza_above) { return decomposed }
  var chars = decomposed.char_list(), is_before_waw = false, has_hamza = false
  for edit c in reverse chars {
    if c == hamza_above { has_hamza = true }
    if not (unicode.is_digit(c) or is_letter(c)) or is_arabic_modifier(c) { continue }
    is_yeh = c is 'ي' | 'ى' | '\u{6cc}'  // The last is Persian.
    if is_before_waw and (c == 'ء' or (is_yeh and has_hamza)) { c = 'و' }
    is_before_waw = c == 'و'
    has_hamza = false
  }

  var respelled = ""
  for c in chars { respelled.push_char(c) }
  respelled
}

// Unicode calls these letters too: the tatweel, and the small waw and yehs that mark a long vowel.
fn is_arabic_modifier(c: Char) -> Bool {
  c == tatweel or (unicode.category(c) is :modifier_letter and unicode.script(c) is :arabic)
}

// Arabic letters that writers use in place of each other.
table standard_letter(letter: Char) -> Char {
  '\u{671}' => '\u{627}'  // alef wasla, as alef
  '\u{649}' => '\u{64a}'  // alef maksura, as yeh
  '\u{629}' => '\u{647}'  // teh marbuta, as heh
  else      => letter
}
