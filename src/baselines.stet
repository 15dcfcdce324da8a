// How many comparisons other designs would have made, to show what filing and moving save.
import ./feed { Feed }
import ./history { History }
import ./outcome { Outcome }
import ./words { Word }

// A single server compares each alternative with every story that its search follows.
pub fn on_single_server(feed: Feed) -> Int {
  feed.searches.values().sum(search => {
    search.alternatives.size * (feed.last_story_for(search.name) - search.saved_after)
  })
}

// Each alternative stays under the word that it was first filed under.
pub fn without_moves(feed: Feed, outcome: Outcome) -> Int {
  var histories = Map<Word, History>()
  for _, word in outcome.first_words { histories[word] = History() }
  for story in feed.stories {
    for word in story.words {
      if edit histories.get(word) is some(history) { history.add(story) }
    }
  }

  var comparisons = 0
  for id, word in outcome.first_words {
    history = histories[word]
    saved_after = feed.searches[id.search].saved_after
    last_story = feed.last_story_for(id.search)
    comparisons += history.position_after(last_story) - history.position_after(saved_after)
  }

  comparisons
}
