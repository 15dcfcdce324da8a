// Lays out a run as text.
import unicode
import ./audit { Difference }
import ./feed { Feed }
import ./news { StoryNumber }
import ./outcome { Outcome }
import ./protocol { CountedWord }
import ./simulation { Run }

pub fn render(feed: Feed, run: Run, differences: [Difference]) -> Text {
  [matches_section(feed, run.outcome), moves_section(feed, run.outcome), verdict(differences)].join(
    "\n"
  )
}

fn matches_section(feed: Feed, outcome: Outcome) -> Text {
  rows = feed.searches.filter_map((name, _) => {
    found = try outcome.searches.get(name)  // The verdict names a search that was lost.
    row([name, feed.spellings[found.first_word], story_list(found.matches)])
  })

  section("Matches", ["search", "first filed under", "stories"], rows)
}

fn moves_section(feed: Feed, outcome: Outcome) -> Text {
  rows = outcome.moves.map(move => {
    row(["{move.after}", move.search, with_count(feed, move.from), with_count(feed, move.to)])
  })

  section("Moves", ["after story", "search", "from (count)", "to (count)"], rows)
}

fn verdict(differences: [Difference]) -> Text {
  if differences.is_empty() {
    return "Every search matched exactly the stories that a single server finds, once each.\n"
  }

  rows = differences.map(difference => row([difference.search, story_list(difference.expected)]))
  section("WRONG: these searches differ from a single server", ["search", "expected"], rows)
}

fn with_count(feed: Feed, counted: CountedWord) -> Text {
  "{feed.spellings[counted.word]} ({counted.count})"
}

fn story_list(numbers: [StoryNumber]) -> Text {
  if numbers.is_empty() { "none" } else { numbers.map(number => "{number}").join(" ") }
}

fn row(cells: [Str]) -> List<Text> { cells.map(cell => copy cell) }

// `format_table` also makes any control characters in the feed safe to print.
fn section(title: Str, headings: [Str], take rows: List<List<Text>>) -> Text {
  if rows.is_empty() { return "{title}\n  none\n" }
  rows.insert(0, row(headings))
  var text = "{title}\n"
  for line in unicode.format_table(rows, []).lines() { text.add("  {line}\n") }
  text
}
