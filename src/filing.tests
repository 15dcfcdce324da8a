import ./feed
import ./news { Story }

const policy = Policy { window: 6, hot: 2 }
const no_cancellation = Int.max_value()

fn filing_of(terms: Str) -> Filing {
  Filing(Alternative { search: feed.parse("search amal: {terms}").searches["amal"], index: 0 })
}

fn history_of(headlines: [Str]) -> History {
  var history = History()
  for story in feed.parse(headlines.map(headline => "story: {headline}\n").join("")).stories {
    history.add(story)
  }

  history
}

fn counts_of(port: Size, strike: Size) -> Map<Word, Size> {
  Map.of_pairs([("port", port), ("strike", strike)])
}

test "an alternative sees each story once" {
  var filing = filing_of("port -wine")
  history = history_of(["port", "port wine", "port strike"])
  expect filing.catch_up(history, policy, no_cancellation)
    == Progress { matches: [1, 3], comparisons: 3 }
  expect filing.catch_up(history, policy, no_cancellation) == Progress {}
}

test "an alternative goes no further than the story that it's given" {
  var filing = filing_of("port")
  history = history_of(["port", "port", "port"])
  expect filing.catch_up(history, policy, through: 0) == Progress {}
  expect filing.catch_up(history, policy, through: 2)
    == Progress { matches: [1, 2], comparisons: 2 }
  expect filing.catch_up(history, policy, through: 2) == Progress {}
}

test "an alternative stops at the story that makes its word hot" {
  var filing = filing_of("port strike")
  history = history_of(["port", "port strike", "port strike"])
  expect filing.catch_up(history, policy, no_cancellation)
    == Progress { matches: [2], comparisons: 2, needs_review: true }
  expect filing.compared_through == 2
}

test "an alternative that stays is reviewed when the count doubles, and then once in each window" {
  var filing = filing_of("port strike"), reviews = List<StoryNumber>()
  history = history_of(List.filled(17, "port"))
  while filing.catch_up(history, policy, no_cancellation).needs_review {
    reviews.push(filing.compared_through)
    count = history.recent_count(filing.compared_through, policy.window)
    filing.refile(counts_of(count, count))
  }

  expect reviews == [2, 4, 10, 16]
}

test "an alternative moves to a rarer word, and stays on a tie" {
  var filing = filing_of("port strike")
  filing.refile(counts_of(3, 2))
  expect filing.word == "strike"
  filing.refile(counts_of(2, 2))
  expect filing.word == "strike"
}

test "of equally rare words, an alternative moves to the first" {
  var filing = filing_of("port strike dock")
  filing.refile(Map.of_pairs([("dock", 1), ("port", 2), ("strike", 1)]))
  expect filing.word == "strike"
}

test "an alternative never moves to a word that it excludes" {
  var filing = filing_of("port -strike")
  filing.refile(counts_of(9, 0))
  expect filing.word == "port"
}
