// Checks a run against a single server.
import ./alternative { AlternativeId }
import ./feed { Feed }
import ./news { Search, StoryNumber, matches_between }
import ./outcome { Outcome }
import ./single_server

pub data Difference { search: Text, expected: List<StoryNumber> }

// No alternative was lost, and the outcome lists just the stories that a single server finds for
// the whole search, between saving and any cancelling, once each.
pub spec fn is_right(search: Search, feed: Feed, outcome: Outcome) -> Bool {
  has_every_alternative(search, outcome)
    and outcome.matches_of(search.name)
      == matches_between(search, feed.stories, search.saved_after, feed.last_story_for(search.name))
}

pub spec fn has_every_alternative(search: Search, outcome: Outcome) -> Bool {
  every index in 0..search.alternatives.size {
    outcome.first_words.has(AlternativeId { search: search.name, index })
  }
}

// The same is true of every search in the feed.
pub spec fn is_all_right(feed: Feed, outcome: Outcome) -> Bool {
  every _, search in feed.searches { is_right(search, feed, outcome) }
}

// Returns the searches whose matches aren't exactly a single server's.
pub fn differences(feed: Feed, outcome: Outcome) -> List<Difference> {
  claim result.is_empty() == is_all_right(feed, outcome)

  var wrong = List<Difference>()
  for _, search in feed.searches {
    expected = single_server.find(search, feed.stories, feed.last_story_for(search.name))
    if is_filed(search, outcome) and outcome.matches_of(search.name) == expected { continue }
    wrong.push(Difference { search: search.name, expected })
  }

  wrong
}

fn is_filed(search: Search, outcome: Outcome) -> Bool {
  claim result == has_every_alternative(search, outcome)

  for index, _ in search.alternatives {
    if outcome.first_word(search.name, index) is none { return false }
  }

  true
}
