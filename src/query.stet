// Reads what a reader typed for a search, such as `beirut port OR harbour -football`.
import ./feed { Problem, terms, trim }
import ./words { Word }

const max_alternatives = 64

pub type Query {
  pub readonly alternatives: List<List<Word>> = [],
  pub readonly excluded: Set<Word> = Set(),
  pub readonly spellings: Map<Word, Text> = Map(),  // how each required word was first typed
}

type Reader {
  query: Query = Query {},
  words: List<Word> = [],  // those since the last OR
}

pub fn parse(text: Str) -> Query {
  var reader = Reader {}
  for term in terms(text) { reader.add_term(term) }
  if reader.query.spellings.is_empty() { fail Problem.none_required }
  reader.end_alternative()
  reader.query
}

fn Reader.add_term(edit self, term: Str) {
  is_excluded = term.starts_with("-")
  typed = trim(term.trim_prefix("-"))
  word = words.only_word(typed) else fail Problem.not_one_word

  // A reader who types one of these means to combine words, and not to find this one. Capitals tell
  // the English ones from ordinary words, as in `not guilty`.
  if typed is "AND" | "NOT" or word == "و" { fail Problem.joining_word }
  if typed == "OR" or word == "او" {
    if is_excluded { fail Problem.misplaced_minus }
    @end_alternative()
  } else if is_excluded {
    @query.excluded.add(word)
  } else {
    if not @query.spellings.has(word) { @query.spellings[word] = typed }
    @words.push(word)
  }
}

fn Reader.end_alternative(edit self) {
  if @words.is_empty() { fail Problem.empty_alternative }
  if @query.alternatives.size == max_alternatives { fail Problem.too_many }
  @query.alternatives.push(Set.of(replace(edit @words, [])).keys())
}
