// Splits Arabic and English text into words. This decides where each word ends, and spelling.stet
// decides how it's spelled.
import unicode
import ./prefixes
import ./spelling { is_letter, is_plain, standard_spelling, tatweel }

// A word in its standard spelling.
pub type Word = Text

const digits = ascii_set("0123456789")
const zero_width_space = '\u{200b}'

type Reading { word: Word, is_initials: Bool = false }

// Returns the words of `text` in order, with any repeats.
pub fn split(text: Str) -> List<Word> {
  claim terminates

  var found = List<Word>(), rest = text
  loop {
    Reading { word, .. } = read_word(edit rest)
    if not word.is_empty() { found.push(word) }
    (_, separator_size) = rest.decode_char(0) else return found
    rest = rest[separator_size..]
  }
}

// Returns none unless `text` is one word and nothing else.
pub fn only_word(text: Str) -> Word? {
  // With no letter before it, a tatweel is being used as a dash.
  if text.starts_with("{tatweel}") { return none }
  var rest = text
  Reading { word, is_initials } = read_word(edit rest)
  is_all_read = rest.is_empty() or (is_initials and rest == ".")  // U.K. may have its last dot.
  if is_all_read and not word.is_empty() { word } else { none }
}

// Takes a word off the front of `rest`, with any dots or commas that are inside it. The word is
// empty if no letter or digit is there.
fn read_word(edit rest: Str) -> Reading {
  claim rest.size <= old rest.size  // This is why `split` ends.

  var word = read_run(edit rest)
  if rest.starts_with(".") and gives_initial(word) {
    more = read_more_initials(edit rest)
    return Reading { word: word + more, is_initials: not more.is_empty() }
  }

  while word.bytes.last() is some('0'..='9') and read_thousands(edit rest) is some(run) {
    word.add(run)
  }

  Reading { word }
}

// Takes `.K` from what follows the U of U.K.
fn read_more_initials(edit rest: Str) -> Text {
  var initials = ""
  while rest.strip_prefix(".") is some(after_dot) {
    var ahead = after_dot
    run = read_run(edit ahead)
    if not is_initial(run) { break }
    initials.add(run)
    rest = ahead
  }

  initials
}

fn is_initial(word: Word) -> Bool {
  word.char_count() == 1 and word.chars.all(c => unicode.script(c) is :latin)
}

// The first initial may be behind Arabic prefixes, so that لـU.K. is the same as لـUK.
fn gives_initial(word: Word) -> Bool {
  if word.is_ascii() { return is_initial(word) }
  prefixes.words_given_by([word]).any(given => is_initial(given))
}

// Takes a comma, or an Arabic thousands separator, if exactly three digits follow it.
fn read_thousands(edit rest: Str) -> Text? {
  var ahead = try (rest.strip_prefix(",") else rest.strip_prefix("\u{66c}"))
  run = read_run(edit ahead)
  if run.bytes.skip(0, digits) != 3 { return none }
  rest = ahead
  run
}

// Takes letters and digits off the front of `rest`, and returns them in the standard spelling.
fn read_run(edit rest: Str) -> Text {
  (typed, after) = unicode.split_prefix_where(rest, c => is_part_of_word(c))
  rest = after
  standard_spelling(typed)
}

// Vowel marks and invisible characters, such as direction marks, don't end a word.
fn is_part_of_word(c: Char) -> Bool {
  if c < '\u{80}' { return is_plain(c) }
  is_plain(c)
    or is_letter(c)
    or unicode.is_digit(c)
    or c is '₀'..='₉'
    or (unicode.category(c) is :nonspacing_mark | :format and c != zero_width_space)
}
