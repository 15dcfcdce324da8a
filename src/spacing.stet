// Finds the visible text in a line, among its spaces and invisible characters.
import unicode

// Returns the pieces of `text` that stand between spaces.
pub fn terms(text: Str) -> List<Str> {
  unicode.words(text).map(term => trim(term)).filter(term => not term.is_empty())
}

// Editors put invisible direction marks around Arabic text, and one mustn't hide a term's `-`.
pub fn trim(text: Str) -> Str {
  unicode.trim_where(text, c => c.is_space() or unicode.is_default_ignorable(c))
}
