// Each search here is read as a line of a feed, so these also check that the feed passes on all of
// its text, and is refused for each of its problems.
import unicode
import ./feed { Feed }

fn feed_with(typed: Str) -> Feed { feed.parse("search a: {typed}") }

fn problem_with(typed: Str) -> Problem? {
  _ = feed.parse("search first: rain\nsearch a: {typed}") catch e {
    expect e.line_number == 2
    :invalid_query(problem) = e.problem else panic("it isn't the query that was refused")
    return problem
  }

  none
}

fn alternatives_in(typed: Str) -> List<Text> {
  feed_with(typed).searches["a"].alternatives.map(required => required.join(" "))
}

fn expect_problem(problem: Problem, searches: [Str]) {
  for typed in searches { expect problem_with(typed) == problem }
}

test "a term can have vowel marks, stretching, and a direction mark after its -" {
  search = feed_with("مَطـــر -\u{200f}ثلج").searches["a"]
  expect search.alternatives == [["مطر"]] and search.excluded == ["ثلج"]
}

test "a term that looks excluded is never required" {
  term = each("\u{2013}snow", "\u{2212}snow", "\u{640}ثلج", "ثلج-", `"-snow"`, "!snow")
  expect problem_with("rain {term}") is not none
}

// A reader means something by a mark, as in `port*` or `C++`, so it mustn't just be dropped.
test "the only punctuation or symbol that a term can have is a - before it" {
  ranges = unicode.category_ranges(each("P", "S")) else panic("those are categories")
  for range in ranges.chunks(2) {
    for code in range[0]..=range[1] {
      mark = Char.of(u32(code)) else panic("a category only has characters")
      for term in ["{mark}snow", "-{mark}snow", "snow{mark}", "sn{mark}ow"] {
        expect (problem_with("rain {term}") is none) == (term == "-snow")
      }
    }
  }
}

test "a term can have the dots of initials, and the commas of a number" {
  parsed = feed_with("U.K. (1,000 OR O.R.) -U.S. -٢٬٠٠٠")
  expect parsed.searches["a"].alternatives == [["uk", "1000"], ["uk", "or"]]
  expect parsed.searches["a"].excluded == ["us", "2000"]
  expect parsed.spellings.values() == ["U.K.", "1,000", "O.R."]
  expect_problem(:not_one_word, ["storm.", "A.", "2.5", "U.K..", ".U.K", "J.K.Rowling", "1,000."])
  expect_problem(:contradiction, ["U.S. -us", "1000 -1,000", "لـU.K. -uk"])
}

test "a search contradicts itself if a required word gives an excluded one" {
  refused = each("الميناء -ميناء", "-مِيناء rain والميناء", "للميناء -الميناء", "بطاقة -طاقة")
  expect problem_with(refused) == :contradiction
}

test "a search may exclude a prefixed form of a required word, or one that gives the same word" {
  allowed = each("ميناء -الميناء", "بميناء -الميناء", "البطاقة -طاقة", "فسد -سد", "الميناء ميناء")
  expect problem_with(allowed) is none
}

test "an excluded word applies to the whole search, wherever it stands" {
  typed =
    each("-wine port OR dock", "port -wine OR dock", "port OR -wine dock", "port OR dock -wine")
  parsed = feed_with("{typed}\nstory: Port\nstory: Dock\nstory: Port wine\nstory: Dock wine")
  expect parsed.stories.map(story => parsed.searches["a"].matches(story))
    == [true, true, false, false]
}

test "a search can't exclude a word that any of its alternatives requires" {
  typed = each("storm -flood OR flood", "flood OR storm -flood", "storm -كرة OR الكرة نهائي")
  expect problem_with(typed) == :contradiction
}

// Searches that have `term` in each place, required or excluded, and among direction marks.
fn searches_with(term: Str) -> List<Text> {
  [term, "-{term}", "\u{200f}-\u{200f}{term}\u{200f}"].flat_map(typed => {
    ["{typed} rain", "rain {typed} snow", "rain {typed}"]
  })
}

fn in_every_case(word: Str) -> List<Text> {
  if word.is_empty() { return [""] }
  first = word[..1]
  in_every_case(word[1..]).flat_map(rest => [first + rest, first.upper_ascii() + rest])
}

test "AND and NOT are refused in capitals, and are words in any other case" {
  word = each("and", "not")
  for term in in_every_case(word) {
    for search in searches_with(term) {
      expect (problem_with(search) is none) == (term != word.upper_ascii())
    }
  }
}

// `term` is allowed only between two alternatives, and with no `-`.
fn expect_separator(term: Str) {
  between = "rain {term} snow"
  expect alternatives_in(between) == ["rain", "snow"]
  expect alternatives_in("rain \u{200f}{term}\u{200f} snow") == ["rain", "snow"]
  for search in searches_with(term) { expect (problem_with(search) is none) == (search == between) }
}

test "OR separates alternatives in capitals, and is a word in any other case" {
  expect_separator("OR")
  term = each("or", "Or", "oR")
  expect alternatives_in("rain {term} snow") == ["rain or snow"]
  for search in searches_with(term) { expect problem_with(search) is none }
}

// Each character that counts as the same as the Arabic `letter`, alone and with marks.
fn spellings_of(letter: Str) -> List<Text> {
  var found = List<Text>()
  for code in 0..0x2_0000 {
    if Char.of(u32(code)) is some(c) and words.only_word("{c}") is some(word) and word == letter {
      found.extend(["{c}", "{c}\u{64e}\u{654}\u{640}"])
    }
  }

  found
}

test "و is refused, and أو separates alternatives, in every spelling" {
  (alefs, waws) = (spellings_of("ا"), spellings_of("و"))
  expect alefs.has("أ") and waws.has("ؤ")
  for waw in waws {
    for search in searches_with(waw) { expect problem_with(search) is not none }
    for alef in alefs { expect_separator(alef + waw) }
  }
}

test "a word that only resembles a joining word is a word" {
  term = each("ORE", "NOTE", "BAND", "NOR", "ÓR", "أول", "وزير", "أوروبا", "واو", "هو", "ف")
  for search in searches_with(term) { expect problem_with(search) is none }
}

test "a repeated word counts once, in its first place, but a repeated alternative is kept" {
  expect alternatives_in("port strike Port OR dock أو port strike")
    == ["port strike", "dock", "port strike"]
}

test "each alternative has to require a word" {
  typed = each("storm OR", "OR storm", "a OR أو b", "storm OR -football", "-football OR storm")
  expect problem_with(typed) == :empty_alternative
  expect problem_with("storm -{each("OR", "أو")} flood") == :misplaced_minus
}

test "a search can have 64 alternatives, counting repeats, and no more" {
  expect alternatives_in("storm{" OR storm".repeat(63)}").size == 64
  expect problem_with("storm{" OR storm".repeat(64)}") == :too_many
}

test "brackets are multiplied out, the leftmost changing slowest" {
  expect alternatives_in("(a OR b c) d (e أو f) OR g (h OR i)")
    == ["a d e", "a d f", "b c d e", "b c d f", "g h", "g i"]
  expect alternatives_in("(a OR b) c (b OR a)") == ["a c b", "a c", "b c", "b c a"]
}

test "a bracket touches its word or stands alone, whatever direction marks are around it" {
  (gap, mark) = (each("", " ", "\u{200f}", "\u{200f} \u{200e}"), each("", "\u{200f}"))
  search = "{mark}({gap}Port أو مرفأ{gap}){mark} -wine"
  expect alternatives_in(search) == ["port", "مرفا"]
  expect feed_with(search).spellings.values() == ["Port", "مرفأ"]
}

test "a bracket can't touch anything on its outer side" {
  typed =
    each("port(s)", "x(a OR b)", "(a OR b)x", "(a OR b)(c OR d)", "(a OR b)OR c", "(a OR b)-c")
  expect problem_with(typed) == :not_one_word
}

test "brackets that are wrong are refused, each for its own reason" {
  expect_problem(:unpaired_bracket, ["(a OR b", "a OR b)", "a (", ") a", "(a OR b))", "-a) b"])
  expect_problem(:nested_brackets, ["((a OR b) OR c)", "(a OR (b OR c))", "( ( a OR b ) )"])
  expect_problem(:one_choice, ["(storm)", "(storm or flood)", "(a OR b) (c d)"])
  expect_problem(:empty_choice, ["a ()", "a ( )", "(a OR)", "(OR a)", "(a OR أو b)"])
  expect_problem(:misplaced_minus, ["(a OR -b)", "(a -b OR c)", "a -(b OR c)", "(a OR b -)"])
  expect_problem(:joining_word, ["(a AND b OR c)", "(NOT a OR b)", "(a OR b و)"])
  expect_problem(:contradiction, ["(a OR b) -b", "-كرة (a OR الكرة b)"])
}

test "the limit of 64 counts what brackets multiply out to, and isn't slow to refuse" {
  pair = " (a OR b)"
  expect alternatives_in(pair.repeat(6)).size == 64
  expect alternatives_in("{pair.repeat(5)} OR{pair.repeat(5)}").size == 64
  expect alternatives_in("(a{" OR a".repeat(63)})").size == 64
  expect_problem(:too_many, ["c OR{pair.repeat(6)}", "(a{" OR a".repeat(64)})", pair.repeat(100)])
}
