// Reads what a reader typed for a search, such as `(port OR ports) strike OR walkout -football`.
import ./news { Story, has_all }
import ./prefixes
import ./spacing { terms, trim }
import ./words { Word }

const max_alternatives = 64

const joining_word_message =
  "AND, NOT and و can't be used: words side by side are all required, and - excludes one"

pub table Problem   | message: Str {
  not_one_word      | "a term is one word, with no punctuation or symbol but a plain - before it"
  joining_word      | joining_word_message
  none_required     | "a search must require at least one word"
  empty_alternative | "each side of OR or أو must require at least one word"
  misplaced_minus   | "a - can't stand inside brackets, or before a bracket, OR or أو"
  empty_choice      | "each choice in brackets must require at least one word"
  one_choice        | "brackets must hold two or more choices, separated by OR in capitals or أو"
  unpaired_bracket  | "a bracket isn't paired"
  nested_brackets   | "brackets can't be nested"
  too_many          | "a search can have at most 64 alternatives, with its brackets multiplied out"
  contradiction     | "a search can't both require and exclude a word"
}

// The choices in a pair of brackets. A run of words outside brackets is a group with one choice.
type Group = List<List<Word>>

// What stands on one side of an OR that's outside brackets.
type Wording = List<Group>

pub type Query {
  wordings: List<Wording> = [],
  pub readonly excluded: Set<Word> = Set(),
  pub readonly spellings: Map<Word, Text> = Map(),  // how each required word was first typed
}

// The story fits the search as it was typed, with its brackets still in place.
pub spec fn Query.fits(self, story: Story) -> Bool {
  (any wording in @wordings { has_every_group(story, wording) })
    and (every word in @excluded { not story.words.has(word) })
}

spec fn has_every_group(story: Story, groups: [Group]) -> Bool {
  every group in groups { has_one_of(story, group) }
}

pub spec fn has_one_of(story: Story, choices: [List<Word>]) -> Bool {
  any choice in choices { has_all(story, choice) }
}

// Returns the words that each alternative requires, with the leftmost brackets changing slowest.
// It fails if there are too many alternatives, or if one contradicts an exclusion.
pub fn Query.alternatives(self) -> List<List<Word>> {
  claim if succeeds { result.size <= 64 }
  claim if succeeds {
    every story: Story {
      has_one_of(story, result) == any wording in @wordings { has_every_group(story, wording) }
    }
  }

  // No alternative's own words would make a story excluded.
  claim if succeeds {
    every required in result {
      every word in @excluded { not prefixes.any_gives(required, word) }
    }
  }

  var found = List<List<Word>>()
  for at, wording in @wordings {
    invariant every story: Story {
      has_one_of(story, found) == any done in @wordings[..at] { has_every_group(story, done) }
    }

    found.append(multiply_out(wording))
    if found.size > max_alternatives { fail Problem.too_many }
  }

  alternatives = found.map(required => Set.of(required).keys())
  if alternatives.any(required => contradicts(required, @excluded)) { fail Problem.contradiction }
  alternatives
}

fn contradicts(required: [Word], excluded: Set<Word>) -> Bool {
  not excluded.is_empty() and prefixes.words_given_by(required).has_any(excluded)
}

fn multiply_out(wording: Wording) -> List<List<Word>> {
  claim if succeeds {
    every story: Story { has_one_of(story, result) == has_every_group(story, wording) }
  }

  var starts: List<List<Word>> = [[]]
  for at, group in wording {
    invariant every story: Story {
      has_one_of(story, starts) == has_every_group(story, wording[..at])
    }

    // This comes first, since a hundred pairs of brackets could never be multiplied out.
    if starts.size * group.size > max_alternatives { fail Problem.too_many }
    starts = starts.flat_map(start => group.map(choice => start + choice))
  }

  starts
}

type Reader {
  query: Query = Query {},
  // These hold what has been read of the unfinished wording, brackets and run of words.
  wording: Wording = [],
  brackets: Group? = none,
  words: List<Word> = [],
}

pub fn parse(text: Str) -> Query {
  var reader = Reader {}
  for term in terms(text) { reader.add_term(term) }
  if reader.brackets is not none { fail Problem.unpaired_bracket }
  if reader.query.spellings.is_empty() { fail Problem.none_required }
  reader.end_wording()
  reader.query
}

// A term is a word with any brackets that touch it, or a bracket alone.
fn Reader.add_term(edit self, term: Str) {
  var rest = term, closed = 0
  while rest.strip_prefix("(") is some(inside) {
    @open_brackets()
    rest = trim(inside)
  }

  while rest.strip_suffix(")") is some(inside) {
    closed += 1
    rest = trim(inside)
  }

  if not rest.is_empty() { @add_word(rest) }
  for _ in 0..closed { @close_brackets() }
}

fn Reader.add_word(edit self, text: Str) {
  is_excluded = text.starts_with("-")
  typed = trim(text.trim_prefix("-"))
  if is_excluded and (@brackets is not none or typed.starts_with("(")) {
    fail Problem.misplaced_minus
  }

  word = words.only_word(typed) else fail Problem.not_one_word

  // A reader who types one of these means to combine words, and not to find this one. Capitals tell
  // the English ones from ordinary words, as in `not guilty`.
  if typed is "AND" | "NOT" or word == "و" { fail Problem.joining_word }
  if typed == "OR" or word == "او" {
    if is_excluded { fail Problem.misplaced_minus }
    if @brackets is none { @end_wording() } else { @end_choice() }
  } else if is_excluded {
    @query.excluded.add(word)
  } else {
    if not @query.spellings.has(word) { @query.spellings[word] = typed }
    @words.push(word)
  }
}

fn Reader.open_brackets(edit self) {
  if @brackets is not none { fail Problem.nested_brackets }
  @end_plain_words()
  @brackets = some([])
}

fn Reader.close_brackets(edit self) {
  if @brackets is none { fail Problem.unpaired_bracket }
  @end_choice()
  choices = @brackets.take() else panic("brackets are open")
  if choices.size < 2 { fail Problem.one_choice }
  @wording.push(choices)
}

fn Reader.end_choice(edit self) {
  some(choices) = edit @brackets else panic("brackets are open")
  if @words.is_empty() { fail Problem.empty_choice }
  choices.push(replace(edit @words, []))
}

fn Reader.end_plain_words(edit self) {
  if not @words.is_empty() { @wording.push([replace(edit @words, [])]) }
}

fn Reader.end_wording(edit self) {
  @end_plain_words()
  if @wording.is_empty() { fail Problem.empty_alternative }
  @query.wordings.push(replace(edit @wording, []))
}
