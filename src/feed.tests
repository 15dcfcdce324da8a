test "stories are numbered, and a search follows those after it" {
  feed = parse("# Monday\n\nstory: Rain: at last\nsearch amal: Rain -snow rain\nstory: مطر\n")
  expect feed.items.size == 3
  expect feed.stories.map(story => story.number) == [1, 2]
  expect feed.stories[0].headline == "Rain: at last"
  expect feed.searches["amal"].value
    == Search { name: "amal", alternatives: [["rain"]], excluded: ["snow"], saved_after: 1 }
}

test "a search matches a story that has its required words and none of its excluded ones" {
  feed = parse("""
    search amal: ميناء strike -football
    story: Strike at the ميناء
    story: Strike ends
    story: Football strike at the ميناء
    story:
    """)

  search = feed.searches["amal"]
  expect feed.stories.map(story => search.matches(story)) == [true, false, false, false]
}

test "a word is shown as it was first typed" {
  expect parse("search a: عاصفة\nsearch b: عاصفه").spellings.values() == ["عاصفة"]
}

test "a byte-order mark, CR LF and direction marks are accepted" {
  feed = parse("\u{feff}search أمل: \u{200f} مطر \u{200f}-ثلج\r\n\u{200f}story: مطر\r\n")
  expect feed.searches["أمل"].excluded == ["ثلج"]
  expect feed.stories[0].headline == "مطر"
}

fn problem_with(line: [u8]) -> Problem? {
  _ = parse(concat(["search first: rain\n", line])) catch e {
    expect e.line_number == 2
    return e.problem
  }

  none
}

test "a line that's wrong is refused" {
  expect problem_with([0xff]) == :not_utf8
  expect problem_with(each("rain", "news: rain", "search: a", "search a b: c")) == :unknown_line
  expect problem_with("search first: snow") == :repeated_name
  expect problem_with(each("search a: covid-19", "search a: rain - snow"))
    == :invalid_query(:not_one_word)
  expect problem_with(each("search a:", "search a: -snow")) == :invalid_query(:none_required)
  expect problem_with("search a: snow -Snow") == :invalid_query(:contradiction)
}

test "a joining word can be a search's name, or in a story" {
  feed = parse("search OR: not guilty\nstory: GUILTY OR NOT أو و")
  expect feed.searches["OR"].matches(feed.stories[0])
}

test "a cancellation has the latest story's number, and takes none of its own" {
  feed = parse("search a: x\nsearch b: x\nsearch c: x\ncancel: b\nstory: x\ncancel: a\nstory: x")
  expect feed.cancellations.map((name, cancellation) => "{name} {cancellation.after}")
    == ["b 0", "a 1"]
  expect feed.stories.map(story => story.number) == [1, 2]
  expect ["a", "b", "c"].map(name => feed.last_story_for(name)) == [1, 0, 2]
}

test "spaces and direction marks around a cancelled name are ignored" {
  gap = each("", " \t", "\u{200f}", "\u{200f} \u{200e}", "\u{a0}\u{2067}\u{61c}")
  expect parse("search أمل: مطر\n{gap}cancel{gap}:{gap}أمل{gap}\r\n").cancellations.keys()
    == ["أمل"]
}

test "a cancellation names one earlier search, just as it was saved" {
  expect problem_with("cancel: first") is none
  expect problem_with("cancel:{each("", " \u{200f} ", " first first", " first b")}")
    == :not_one_name
  expect problem_with("cancel: {each("First", "fírst", "first:", "first,", "rain")}")
    == :unknown_name
  expect problem_with("cancel: later\nsearch later: snow") == :unknown_name
  expect problem_with(each("cancel first", "cancel first:", "Cancel: first")) == :unknown_line
  expect parse("search أمل: مطر\ncancel: امل") fails InvalidLine {
    line_number: 2,
    problem: :unknown_name,
  }
}

test "a search is only cancelled once, and its name stays taken" {
  cancelled = "search a: rain\ncancel: a\n"
  expect parse(cancelled + "cancel: a") fails InvalidLine {
    line_number: 3,
    problem: :already_cancelled,
  }

  expect parse(cancelled + "search a: snow") fails InvalidLine {
    line_number: 3,
    problem: :repeated_name,
  }
}

// Each of these starts a new line in some editor.
table Ending          | text: Str {
  line_feed           | "\n"
  cr_lf               | "\r\n"
  carriage_return     | "\r"
  vertical_tab        | "\u{b}"
  form_feed           | "\u{c}"
  next_line           | "\u{85}"
  line_separator      | "\u{2028}"
  paragraph_separator | "\u{2029}"
}

type SeenLine = story | search | cancellation | comment | empty | invisible

test "every line that an editor shows is read, or else the feed is refused" (
  seen: List<(SeenLine, Ending)>,
) {
  var input = "", with_line_feeds = "", running = List<Text>()
  var line_number = 1, has_text = false, first_hidden: Int? = none
  for at, (kind, ending) in seen {
    line: Text = match kind {
      :story => "story: عاصفة"
      :search => {
        running.push("reader{at}")
        "search reader{at}: عاصفة"
      }
      :cancellation => running.pop().map(name => "cancel: {name}") else "#"
      :comment => "# Monday"
      :empty => ""
      :invisible => " \t\u{200f}\u{a0}"
    }

    input.add(line + ending.text)
    with_line_feeds.add(line + "\n")
    if kind is not (:empty | :invisible) {
      if has_text and first_hidden is none { first_hidden = line_number }
      has_text = true
    }

    if ending is :line_feed | :cr_lf {
      line_number += 1
      has_text = false
    }
  }

  feed = parse(input) catch e {
    expect e.line_number == first_hidden
    return
  }

  expect first_hidden is none and feed.items == parse(with_line_feeds).items
}

test "a line break is the only character that a headline can't have" {
  for code in 0..0x1_0000 {
    c = Char.of(u32(code)) else continue
    if c == '\n' { continue }
    is_ending = Ending.all.any(ending => ending.text == "{c}")
    expect (problem_with("story: calm{c}seas") is not none) == is_ending
  }
}

test "a damaged feed is read or refused" (position: u16, new_byte: u8?) {
  var input =
    copy "# Monday\nsearch amal: (مطر OR a) b OR c -snow\nstory: مطر today\ncancel: amal\n".bytes
  index = Int(position) % input.size
  if new_byte is some(byte) { input[index] = byte } else { input.truncate(index) }
  _ = parse(input) catch e { expect 1 <= e.line_number <= 5 }
}
