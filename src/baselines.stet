// How many comparisons other designs would have made, to show what filing and moving save.
import ./feed { Feed }
import ./history { History }
import ./outcome { Outcome }
import ./words { Word }

// A single server compares each search with every story after it.
pub fn on_single_server(feed: Feed) -> Int {
  feed.searches.values().sum(search => feed.stories.size - search.saved_after)
}

// Each search stays under the word that it was first filed under.
pub fn without_moves(feed: Feed, outcome: Outcome) -> Int {
  var histories = Map<Word, History>()
  for _, found in outcome.searches { histories[found.first_word] = History() }
  for story in feed.stories {
    for word in story.words {
      if edit histories.get(word) is some(history) { history.add(story) }
    }
  }

  var comparisons = 0
  for name, found in outcome.searches {
    history = histories[found.first_word]
    comparisons += history.stories.size - history.position_after(feed.searches[name].saved_after)
  }

  comparisons
}
