// What one server would find by comparing a search with every story. Each run is checked against
// this, so it stays plain, and judges a search whole, with none of the servers' code.
import ./news { Search, Story, StoryNumber, is_numbered, matches_between }

// `through` is the last story that the search follows.
pub fn find(search: Search, stories: [Frozen<Story>], through: StoryNumber) -> List<StoryNumber> {
  proved require is_numbered(stories), through <= stories.size
  claim result == matches_between(search, stories, search.saved_after, through)

  var found = List<StoryNumber>()
  for at in search.saved_after..through {
    invariant found
      == matches_between(search, stories[..min(at, stories.size)], search.saved_after, through)

    story = stories[at]
    if search.matches(story) { found.push(story.number) }
  }

  found
}
