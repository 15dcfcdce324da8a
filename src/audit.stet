// Checks a run against a single server.
import ./feed { Feed }
import ./news { Search, Story, StoryNumber, matches_between }
import ./outcome { Outcome }
import ./single_server

pub data Difference { search: Text, expected: List<StoryNumber> }

// The outcome lists just the stories that a single server finds for the search, once each.
pub spec fn is_right(search: Search, stories: [Frozen<Story>], outcome: Outcome) -> Bool {
  outcome.searches.get(search.name) is some(found)
    and found.matches == matches_between(search, stories, search.saved_after, Int.max_value())
}

// The same is true of every search in the feed.
pub spec fn is_all_right(feed: Feed, outcome: Outcome) -> Bool {
  every _, search in feed.searches { is_right(search, feed.stories, outcome) }
}

// Returns the searches whose matches aren't exactly a single server's.
pub fn differences(feed: Feed, outcome: Outcome) -> List<Difference> {
  claim result.is_empty() == is_all_right(feed, outcome)

  var wrong = List<Difference>()
  for _, search in feed.searches {
    expected = single_server.find(search, feed.stories)
    if outcome.searches.get(search.name) is some(found) and found.matches == expected { continue }
    wrong.push(Difference { search: search.name, expected })
  }

  wrong
}
