// Checks a run against a single server.
import ./news { Search, Story, StoryNumber, matches_between }
import ./outcome { Outcome }
import ./single_server

pub data Difference { search: Text, expected: List<StoryNumber> }

// Returns the searches whose matches aren't exactly a single server's.
pub fn differences(
  searches: [Frozen<Search>],
  stories: [Frozen<Story>],
  outcome: Outcome,
) -> List<Difference> {
  claim result.is_empty() == every search in searches {
    outcome.searches.get(search.name) is some(found)
      and found.matches == matches_between(search, stories, search.saved_after, Int.max_value())
  }

  var wrong = List<Difference>()
  for search in searches {
    expected = single_server.find(search, stories)
    if outcome.searches.get(search.name) is some(found) and found.matches == expected { continue }
    wrong.push(Difference { search: search.name, expected })
  }

  wrong
}
