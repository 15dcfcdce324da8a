import unicode

test "stories are numbered, and a search follows those after it" {
  feed = parse("# Monday\n\nstory: Rain: at last\nsearch amal: Rain -snow rain\nstory: مطر\n")
  expect feed.items.size == 3
  expect feed.stories.map(story => story.number) == [1, 2]
  expect feed.stories[0].headline == "Rain: at last"
  expect feed.searches["amal"].value
    == Search { name: "amal", alternatives: [["rain"]], excluded: ["snow"], saved_after: 1 }
}

test "a search matches a story that has its required words and none of its excluded ones" {
  feed = parse("""
    search amal: ميناء strike -football
    story: Strike at the ميناء
    story: Strike ends
    story: Football strike at the ميناء
    story:
    """)

  search = feed.searches["amal"]
  expect feed.stories.map(story => search.matches(story)) == [true, false, false, false]
}

test "a word is shown as it was first typed" {
  expect parse("search a: عاصفة\nsearch b: عاصفه").spellings.values() == ["عاصفة"]
}

test "a byte-order mark, CR LF and direction marks are accepted" {
  feed = parse("\u{feff}search أمل: \u{200f} مطر \u{200f}-ثلج\r\n\u{200f}story: مطر\r\n")
  expect feed.searches["أمل"].excluded == ["ثلج"]
  expect feed.stories[0].headline == "مطر"
}

test "a term can have vowel marks, stretching, and a direction mark after its -" {
  search = parse("search a: مَطـــر -\u{200f}ثلج").searches["a"]
  expect search.alternatives == [["مطر"]] and search.excluded == ["ثلج"]
}

fn problem_with(line: [u8]) -> Problem? {
  _ = parse(concat(["search first: rain\n", line])) catch e {
    expect e.line_number == 2
    return e.problem
  }

  none
}

test "a line that's wrong is refused" {
  expect problem_with([0xff]) == :not_utf8
  expect problem_with(each("rain", "news: rain", "search: a", "search a b: c")) == :unknown_line
  expect problem_with("search first: snow") == :repeated_name
  expect problem_with(each("search a: covid-19", "search a: rain - snow"))
    == :invalid_query(:not_one_word)
  expect problem_with(each("search a:", "search a: -snow")) == :invalid_query(:none_required)
  expect problem_with("search a: snow -Snow") == :invalid_query(:contradiction)
}

test "a search contradicts itself if a required word gives an excluded one" {
  refused = each("الميناء -ميناء", "-مِيناء rain والميناء", "للميناء -الميناء", "بطاقة -طاقة")
  expect problem_with("search a: {refused}") == :invalid_query(:contradiction)
}

test "a search may exclude a prefixed form of a required word, or one that gives the same word" {
  allowed = each("ميناء -الميناء", "بميناء -الميناء", "البطاقة -طاقة", "فسد -سد", "الميناء ميناء")
  expect problem_with("search a: {allowed}") is none
}

test "a term that looks excluded is never required" {
  term = each("\u{2013}snow", "\u{2212}snow", "\u{640}ثلج", "ثلج-", `"-snow"`, "!snow")
  expect problem_with("search a: rain {term}") is not none
}

// A reader means something by a mark, as in `port*` or `C++`, so it mustn't just be dropped.
test "the only punctuation or symbol that a term can have is a - before it" {
  ranges = unicode.category_ranges(each("P", "S")) else panic("those are categories")
  for range in ranges.chunks(2) {
    for code in range[0]..=range[1] {
      mark = Char.of(u32(code)) else panic("a category only has characters")
      for term in ["{mark}snow", "-{mark}snow", "snow{mark}", "sn{mark}ow"] {
        expect (problem_with("search a: rain {term}") is none) == (term == "-snow")
      }
    }
  }
}

test "a term can have the dots of initials, and the commas of a number" {
  feed = parse("search a: U.K. (1,000 OR O.R.) -U.S. -٢٬٠٠٠")
  expect feed.searches["a"].alternatives == [["uk", "1000"], ["uk", "or"]]
  expect feed.searches["a"].excluded == ["us", "2000"]
  expect feed.spellings.values() == ["U.K.", "1,000", "O.R."]
  expect_problem(:not_one_word, ["storm.", "A.", "2.5", "U.K..", ".U.K", "J.K.Rowling", "1,000."])
  expect_problem(:contradiction, ["U.S. -us", "1000 -1,000", "لـU.K. -uk"])
}

// Searches that have `term` in each place, required or excluded, and among direction marks.
fn searches_with(term: Str) -> List<Text> {
  [term, "-{term}", "\u{200f}-\u{200f}{term}\u{200f}"].flat_map(typed => {
    ["search a: {typed} rain", "search a: rain {typed} snow", "search a: rain {typed}"]
  })
}

fn in_every_case(word: Str) -> List<Text> {
  if word.is_empty() { return [""] }
  first = word[..1]
  in_every_case(word[1..]).flat_map(rest => [first + rest, first.upper_ascii() + rest])
}

test "AND and NOT are refused in capitals, and are words in any other case" {
  word = each("and", "not")
  for term in in_every_case(word) {
    for line in searches_with(term) {
      expect (problem_with(line) is none) == (term != word.upper_ascii())
    }
  }
}

fn alternatives_in(line: Str) -> List<Text> {
  parse(line).searches["a"].alternatives.map(required => required.join(" "))
}

// `term` is allowed only between two alternatives, and with no `-`.
fn expect_separator(term: Str) {
  between = "search a: rain {term} snow"
  expect alternatives_in(between) == ["rain", "snow"]
  expect alternatives_in("search a: rain \u{200f}{term}\u{200f} snow") == ["rain", "snow"]
  for line in searches_with(term) { expect (problem_with(line) is none) == (line == between) }
}

test "OR separates alternatives in capitals, and is a word in any other case" {
  expect_separator("OR")
  term = each("or", "Or", "oR")
  expect alternatives_in("search a: rain {term} snow") == ["rain or snow"]
  for line in searches_with(term) { expect problem_with(line) is none }
}

// Each character that counts as the same as the Arabic `letter`, alone and with marks.
fn spellings_of(letter: Str) -> List<Text> {
  var found = List<Text>()
  for code in 0..0x2_0000 {
    if Char.of(u32(code)) is some(c) and words.only_word("{c}") is some(word) and word == letter {
      found.extend(["{c}", "{c}\u{64e}\u{654}\u{640}"])
    }
  }

  found
}

test "و is refused, and أو separates alternatives, in every spelling" {
  (alefs, waws) = (spellings_of("ا"), spellings_of("و"))
  expect alefs.has("أ") and waws.has("ؤ")
  for waw in waws {
    for line in searches_with(waw) { expect problem_with(line) is not none }
    for alef in alefs { expect_separator(alef + waw) }
  }
}

test "a word that only resembles a joining word is a word" {
  term = each("ORE", "NOTE", "BAND", "NOR", "ÓR", "أول", "وزير", "أوروبا", "واو", "هو", "ف")
  for line in searches_with(term) { expect problem_with(line) is none }
}

test "a joining word can be a search's name, or in a story" {
  feed = parse("search OR: not guilty\nstory: GUILTY OR NOT أو و")
  expect feed.searches["OR"].matches(feed.stories[0])
}

test "a repeated word counts once, in its first place, but a repeated alternative is kept" {
  expect alternatives_in("search a: port strike Port OR dock أو port strike")
    == ["port strike", "dock", "port strike"]
}

test "an excluded word applies to the whole search, wherever it stands" {
  typed =
    each("-wine port OR dock", "port -wine OR dock", "port OR -wine dock", "port OR dock -wine")
  feed = parse("search a: {typed}\nstory: Port\nstory: Dock\nstory: Port wine\nstory: Dock wine")
  expect feed.stories.map(story => feed.searches["a"].matches(story)) == [true, true, false, false]
}

test "a search can't exclude a word that any of its alternatives requires" {
  typed = each("storm -flood OR flood", "flood OR storm -flood", "storm -كرة OR الكرة نهائي")
  expect problem_with("search a: {typed}") == :invalid_query(:contradiction)
}

test "each alternative has to require a word" {
  typed = each("storm OR", "OR storm", "a OR أو b", "storm OR -football", "-football OR storm")
  expect problem_with("search a: {typed}") == :invalid_query(:empty_alternative)
  expect problem_with("search a: storm -{each("OR", "أو")} flood")
    == :invalid_query(:misplaced_minus)
}

test "a search can have 64 alternatives, counting repeats, and no more" {
  expect alternatives_in("search a: storm{" OR storm".repeat(63)}").size == 64
  expect problem_with("search a: storm{" OR storm".repeat(64)}") == :invalid_query(:too_many)
}

test "brackets are multiplied out, the leftmost changing slowest" {
  expect alternatives_in("search a: (a OR b c) d (e أو f) OR g (h OR i)")
    == ["a d e", "a d f", "b c d e", "b c d f", "g h", "g i"]
  expect alternatives_in("search a: (a OR b) c (b OR a)") == ["a c b", "a c", "b c", "b c a"]
}

test "a bracket touches its word or stands alone, whatever direction marks are around it" {
  (gap, mark) = (each("", " ", "\u{200f}", "\u{200f} \u{200e}"), each("", "\u{200f}"))
  line = "search a: {mark}({gap}Port أو مرفأ{gap}){mark} -wine"
  expect alternatives_in(line) == ["port", "مرفا"]
  expect parse(line).spellings.values() == ["Port", "مرفأ"]
}

test "a bracket can't touch anything on its outer side" {
  typed =
    each("port(s)", "x(a OR b)", "(a OR b)x", "(a OR b)(c OR d)", "(a OR b)OR c", "(a OR b)-c")
  expect problem_with("search a: {typed}") == :invalid_query(:not_one_word)
}

fn expect_problem(problem: query.Problem, searches: [Str]) {
  for typed in searches {
    expect problem_with("search a: {typed}") == :invalid_query(problem)
  }
}

test "brackets that are wrong are refused, each for its own reason" {
  expect_problem(:unpaired_bracket, ["(a OR b", "a OR b)", "a (", ") a", "(a OR b))", "-a) b"])
  expect_problem(:nested_brackets, ["((a OR b) OR c)", "(a OR (b OR c))", "( ( a OR b ) )"])
  expect_problem(:one_choice, ["(storm)", "(storm or flood)", "(a OR b) (c d)"])
  expect_problem(:empty_choice, ["a ()", "a ( )", "(a OR)", "(OR a)", "(a OR أو b)"])
  expect_problem(:misplaced_minus, ["(a OR -b)", "(a -b OR c)", "a -(b OR c)", "(a OR b -)"])
  expect_problem(:joining_word, ["(a AND b OR c)", "(NOT a OR b)", "(a OR b و)"])
  expect_problem(:contradiction, ["(a OR b) -b", "-كرة (a OR الكرة b)"])
}

test "the limit of 64 counts what brackets multiply out to, and isn't slow to refuse" {
  pair = " (a OR b)"
  expect alternatives_in("search a:{pair.repeat(6)}").size == 64
  expect alternatives_in("search a:{pair.repeat(5)} OR{pair.repeat(5)}").size == 64
  expect alternatives_in("search a: (a{" OR a".repeat(63)})").size == 64
  expect_problem(:too_many, ["c OR{pair.repeat(6)}", "(a{" OR a".repeat(64)})", pair.repeat(100)])
}

test "a cancellation has the latest story's number, and takes none of its own" {
  feed = parse("search a: x\nsearch b: x\nsearch c: x\ncancel: b\nstory: x\ncancel: a\nstory: x")
  expect feed.cancellations.map((name, cancellation) => "{name} {cancellation.after}")
    == ["b 0", "a 1"]
  expect feed.stories.map(story => story.number) == [1, 2]
  expect ["a", "b", "c"].map(name => feed.last_story_for(name)) == [1, 0, 2]
}

test "spaces and direction marks around a cancelled name are ignored" {
  gap = each("", " \t", "\u{200f}", "\u{200f} \u{200e}", "\u{a0}\u{2067}\u{61c}")
  expect parse("search أمل: مطر\n{gap}cancel{gap}:{gap}أمل{gap}\r\n").cancellations.keys()
    == ["أمل"]
}

test "a cancellation names one earlier search, just as it was saved" {
  expect problem_with("cancel: first") is none
  expect problem_with("cancel:{each("", " \u{200f} ", " first first", " first b")}")
    == :not_one_name
  expect problem_with("cancel: {each("First", "fírst", "first:", "first,", "rain")}")
    == :unknown_name
  expect problem_with("cancel: later\nsearch later: snow") == :unknown_name
  expect problem_with(each("cancel first", "cancel first:", "Cancel: first")) == :unknown_line
  expect parse("search أمل: مطر\ncancel: امل") fails InvalidLine {
    line_number: 2,
    problem: :unknown_name,
  }
}

test "a search is only cancelled once, and its name stays taken" {
  cancelled = "search a: rain\ncancel: a\n"
  expect parse(cancelled + "cancel: a") fails InvalidLine {
    line_number: 3,
    problem: :already_cancelled,
  }

  expect parse(cancelled + "search a: snow") fails InvalidLine {
    line_number: 3,
    problem: :repeated_name,
  }
}

// Each of these starts a new line in some editor.
table Ending          | text: Str {
  line_feed           | "\n"
  cr_lf               | "\r\n"
  carriage_return     | "\r"
  vertical_tab        | "\u{b}"
  form_feed           | "\u{c}"
  next_line           | "\u{85}"
  line_separator      | "\u{2028}"
  paragraph_separator | "\u{2029}"
}

type SeenLine = story | search | cancellation | comment | empty | invisible

test "every line that an editor shows is read, or else the feed is refused" (
  seen: List<(SeenLine, Ending)>,
) {
  var input = "", with_line_feeds = "", running = List<Text>()
  var line_number = 1, has_text = false, first_hidden: Int? = none
  for at, (kind, ending) in seen {
    line: Text = match kind {
      :story => "story: عاصفة"
      :search => {
        running.push("reader{at}")
        "search reader{at}: عاصفة"
      }
      :cancellation => running.pop().map(name => "cancel: {name}") else "#"
      :comment => "# Monday"
      :empty => ""
      :invisible => " \t\u{200f}\u{a0}"
    }

    input.add(line + ending.text)
    with_line_feeds.add(line + "\n")
    if kind is not (:empty | :invisible) {
      if has_text and first_hidden is none { first_hidden = line_number }
      has_text = true
    }

    if ending is :line_feed | :cr_lf {
      line_number += 1
      has_text = false
    }
  }

  feed = parse(input) catch e {
    expect e.line_number == first_hidden
    return
  }

  expect first_hidden is none and feed.items == parse(with_line_feeds).items
}

test "a line break is the only character that a headline can't have" {
  for code in 0..0x1_0000 {
    c = Char.of(u32(code)) else continue
    if c == '\n' { continue }
    is_ending = Ending.all.any(ending => ending.text == "{c}")
    expect (problem_with("story: calm{c}seas") is not none) == is_ending
  }
}

test "a damaged feed is read or refused" (position: u16, new_byte: u8?) {
  var input =
    copy "# Monday\nsearch amal: (مطر OR a) b OR c -snow\nstory: مطر today\ncancel: amal\n".bytes
  index = Int(position) % input.size
  if new_byte is some(byte) { input[index] = byte } else { input.truncate(index) }
  _ = parse(input) catch e { expect 1 <= e.line_number <= 5 }
}
