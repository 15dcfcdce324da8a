// Lays out a run as text.
import unicode
import ./audit { Difference }
import ./baselines
import ./feed { Feed }
import ./news { StoryNumber }
import ./node { Address }
import ./outcome { Outcome }
import ./protocol { CountedWord }
import ./simulation { Run }

// A brief report leaves out all that depends on the faults.
pub fn render(feed: Feed, run: Run, differences: [Difference], is_brief: Bool = false) -> Text {
  var sections: List<Text> = [
    stories_section(feed, run.outcome),
    matches_section(feed, run.outcome),
    moves_section(feed, run.outcome),
    comparisons_section(feed, run.outcome),
  ]

  if not is_brief {
    sections.append([crashes_section(run), packets_section(run)])
  }

  sections.push(verdict(differences))
  sections.join("\n")
}

// A feed doesn't show its stories' numbers, so this explains those that the report uses.
fn stories_section(feed: Feed, outcome: Outcome) -> Text {
  var mentioned = Set.of(outcome.moves.map(move => move.after))
  for _, found in outcome.matches { mentioned.extend(found) }
  rows = feed.stories
    .filter(story => mentioned.has(story.number))
    .map(story => row(["{story.number}", story.headline]))

  section("Stories that matched or caused a move", ["story", "headline"], rows)
}

fn matches_section(feed: Feed, outcome: Outcome) -> Text {
  rows = feed.searches.filter_map((name, _) => {
    first_word = try outcome.first_word(name, 0)  // The verdict names a search that was lost.
    row([name, feed.spellings[first_word], story_list(outcome.matches_of(name))])
  })

  section("Matches", ["search", "first filed under", "stories"], rows)
}

fn moves_section(feed: Feed, outcome: Outcome) -> Text {
  rows = outcome.moves.map(move => {
    // Two Arabic words side by side would be shown right to left, as if the move were reversed.
    change = "from {with_count(feed, move.from)} to {with_count(feed, move.to)}"
    row(["{move.after}", move.alternative.search, change])
  })

  section("Moves", ["after story", "search", "word (recent count)"], rows)
}

fn comparisons_section(feed: Feed, outcome: Outcome) -> Text {
  var rows = List<List<Text>>()
  for id, count in outcome.comparisons { rows.push(row([node_name(:server(id)), "{count}"])) }
  rows.push(row(["all servers", "{outcome.comparisons.sum()}"]))
  rows.push(row(["all servers, had nothing moved", "{baselines.without_moves(feed, outcome)}"]))
  rows.push(row(["a single server", "{baselines.on_single_server(feed)}"]))
  section("Comparisons", ["made by", "count"], rows)
}

fn crashes_section(run: Run) -> Text {
  rows = run.crashes.map(crash => row([
    "{crash.at}",
    node_name(crash.node),
    "{crash.down_for}",
    "{crash.inputs_lost}",
    "{crash.inputs_replayed}",
  ]))

  section("Crashes", ["tick", "node", "ticks down", "inputs lost", "inputs replayed"], rows)
}

fn packets_section(run: Run) -> Text {
  traffic = run.traffic
  counts = "{traffic.sent} sent, {traffic.lost} lost and {traffic.duplicated} duplicated"
  "Packets\n  {counts}, settled by tick {run.settled_at}\n"
}

fn verdict(differences: [Difference]) -> Text {
  if differences.is_empty() {
    return "Every search matched exactly the stories that a single server finds, once each.\n"
  }

  rows = differences.map(difference => row([difference.search, story_list(difference.expected)]))
  section("WRONG: these searches differ from a single server", ["search", "expected"], rows)
}

// People count servers from 1.
fn node_name(address: Address) -> Text {
  match address {
    :desk => "desk"
    :server(id) => "server {id + 1}"
  }
}

fn with_count(feed: Feed, counted: CountedWord) -> Text {
  "{feed.spellings[counted.word]} ({counted.count})"
}

fn story_list(numbers: [StoryNumber]) -> Text {
  if numbers.is_empty() { "none" } else { numbers.map(number => "{number}").join(" ") }
}

fn row(cells: [Str]) -> List<Text> { cells.map(cell => copy cell) }

// `format_table` also makes any control characters in the feed safe to print.
fn section(title: Str, headings: [Str], take rows: List<List<Text>>) -> Text {
  if rows.is_empty() { return "{title}\n  none\n" }
  rows.insert(0, row(headings))
  var text = "{title}\n"
  for line in unicode.format_table(rows, []).lines() { text.add("  {line}\n") }
  text
}
