// Lays out what happened as text.
import unicode
import ./feed { Feed }
import ./news { StoryNumber }
import ./single_server

pub fn render(feed: Feed) -> Text { matches_section(feed) }

fn matches_section(feed: Feed) -> Text {
  rows = feed.searches.map((name, search) => {
    row([name, story_list(single_server.find(search, feed.stories))])
  })

  section("Matches", ["search", "stories"], rows)
}

fn story_list(numbers: [StoryNumber]) -> Text {
  if numbers.is_empty() { "none" } else { numbers.map(number => "{number}").join(" ") }
}

fn row(cells: [Str]) -> List<Text> { cells.map(cell => copy cell) }

// `format_table` also makes any control characters in the feed safe to print.
fn section(title: Str, headings: [Str], take rows: List<List<Text>>) -> Text {
  if rows.is_empty() { return "{title}\n  none\n" }
  rows.insert(0, row(headings))
  var text = "{title}\n"
  for line in unicode.format_table(rows, []).lines() { text.add("  {line}\n") }
  text
}
