// Lays out a run as text.
import unicode
import ./alternative { AlternativeId }
import ./audit { Difference }
import ./baselines
import ./feed { Feed }
import ./news { StoryNumber }
import ./node { Address }
import ./outcome { Outcome }
import ./protocol { CountedWord }
import ./simulation { Run }

// A brief report leaves out all that depends on the faults.
pub fn render(feed: Feed, run: Run, differences: [Difference], is_brief: Bool = false) -> Text {
  var sections: List<Text> = [
    stories_section(feed, run.outcome),
    matches_section(feed, run.outcome),
  ]

  if feed.searches.any((_, search) => search.alternatives.size > 1) {
    sections.push(alternatives_section(feed, run.outcome))
  }

  sections.push(moves_section(feed, run.outcome))
  if not feed.cancellations.is_empty() { sections.push(cancelled_section(feed)) }
  sections.push(comparisons_section(feed, run.outcome))
  if not is_brief {
    sections.append([crashes_section(run), packets_section(run)])
  }

  sections.push(verdict(differences))
  sections.join("\n")
}

// A feed doesn't show its stories' numbers, so this explains those that the report uses.
fn stories_section(feed: Feed, outcome: Outcome) -> Text {
  var mentioned = Set.of(outcome.moves.map(move => move.after))
  for _, found in outcome.matches { mentioned.extend(found) }
  rows = feed.stories
    .filter(story => mentioned.has(story.number))
    .map(story => row(["{story.number}", for_printing(story.headline)]))

  section("Stories that matched or caused a move", ["story", "headline"], rows)
}

// Tabs and direction controls are ordinary in a headline, but a table would show them as U+FFFD.
fn for_printing(headline: Str) -> Text {
  unicode
    .split_where(headline, c => c is '\u{202a}'..='\u{202e}' | '\u{2066}'..='\u{2069}')
    .join("")
    .replace("\t", " ")
}

fn matches_section(feed: Feed, outcome: Outcome) -> Text {
  rows = feed.searches.filter_map((name, search) => {
    stories = story_list(outcome.matches_of(name))
    count = search.alternatives.size
    if count > 1 { return row([name, "{count} alternatives", stories]) }
    first_word = try outcome.first_word(name, 0)  // The verdict names a search that was lost.
    row([name, feed.spellings[first_word], stories])
  })

  section("Matches", ["search", "first filed under", "stories"], rows)
}

fn alternatives_section(feed: Feed, outcome: Outcome) -> Text {
  var rows = List<List<Text>>()
  for name, search in feed.searches {
    if search.alternatives.size == 1 { continue }
    for index, required in search.alternatives {
      id = AlternativeId { search: name, index }
      first_word = outcome.first_words.get(id) else continue  // The verdict names its search.
      spelled = required.map(word => feed.spellings[word]).join(" ")

      // Without "under", an Arabic word would be shown as one of the words to its left.
      rows.push(row([alternative_name(feed, id), spelled, "under {feed.spellings[first_word]}"]))
    }
  }

  section("Alternatives", ["search", "words", "first filed"], rows)
}

fn moves_section(feed: Feed, outcome: Outcome) -> Text {
  rows = outcome.moves.map(move => {
    // Two Arabic words side by side would be shown right to left, as if the move were reversed.
    change = "from {with_count(feed, move.from)} to {with_count(feed, move.to)}"
    row(["{move.after}", alternative_name(feed, move.alternative), change])
  })

  section("Moves", ["after story", "search", "word (recent count)"], rows)
}

fn cancelled_section(feed: Feed) -> Text {
  rows = feed.cancellations.map((name, cancellation) => row(["{cancellation.after}", name]))
  section("Cancelled", ["after story", "search"], rows)
}

fn comparisons_section(feed: Feed, outcome: Outcome) -> Text {
  var rows = List<List<Text>>()
  for id, count in outcome.comparisons { rows.push(row([node_name(:server(id)), "{count}"])) }
  rows.push(row(["all servers", "{outcome.comparisons.sum()}"]))
  rows.push(row(["all servers, had nothing moved", "{baselines.without_moves(feed, outcome)}"]))
  rows.push(row(["a single server", "{baselines.on_single_server(feed)}"]))
  section("Comparisons", ["made by", "count"], rows)
}

fn crashes_section(run: Run) -> Text {
  rows = run.crashes.map(crash => row([
    "{crash.at}",
    node_name(crash.node),
    "{crash.down_for}",
    "{crash.inputs_lost}",
    "{crash.inputs_replayed}",
  ]))

  section("Crashes", ["tick", "node", "ticks down", "inputs lost", "inputs replayed"], rows)
}

fn packets_section(run: Run) -> Text {
  traffic = run.traffic
  counts = "{traffic.sent} sent, {traffic.lost} lost and {traffic.duplicated} duplicated"
  "Packets\n  {counts}, settled by tick {run.settled_at}\n"
}

fn verdict(differences: [Difference]) -> Text {
  if differences.is_empty() {
    return "Every search matched exactly the stories that a single server finds, once each.\n"
  }

  rows = differences.map(difference => row([difference.search, story_list(difference.expected)]))
  section("WRONG: these searches differ from a single server", ["search", "expected"], rows)
}

// People count servers from 1.
fn node_name(address: Address) -> Text {
  match address {
    :desk => "desk"
    :server(id) => "server {id + 1}"
  }
}

// They count alternatives from 1 too, and a search's only one goes by the search's name.
fn alternative_name(feed: Feed, id: AlternativeId) -> Text {
  if feed.searches[id.search].alternatives.size == 1 { return id.search }
  "{id.search} #{id.index + 1}"
}

fn with_count(feed: Feed, counted: CountedWord) -> Text {
  "{feed.spellings[counted.word]} ({counted.count})"
}

fn story_list(numbers: [StoryNumber]) -> Text {
  if numbers.is_empty() { "none" } else { numbers.map(number => "{number}").join(" ") }
}

fn row(cells: [Str]) -> List<Text> { cells.map(cell => copy cell) }

// `format_table` also makes any control characters in the feed safe to print.
fn section(title: Str, headings: [Str], take rows: List<List<Text>>) -> Text {
  if rows.is_empty() { return "{title}\n  none\n" }
  rows.insert(0, row(headings))
  var text = "{title}\n"
  for line in unicode.format_table(rows, []).lines() { text.add("  {line}\n") }
  text
}
