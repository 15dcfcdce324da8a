// Stories, saved searches, and what it means for one to match the other.
import ./words { Word }

// Stories are numbered from 1 as they're published, so 0 means "before the first story".
pub type StoryNumber = Size

pub data Story { number: StoryNumber, headline: Text, words: Set<Word> }

// All of a feed's stories. No node has these, but claims compare what a node has with them.
pub type News = List<Frozen<Story>>

pub data Search {
  name: Text,
  alternatives: List<List<Word>>,  // the words that each one requires
  excluded: List<Word>,
  saved_after: StoryNumber,  // A search only follows the stories that come after this one.
}
  where alternatives.size > 0
    and every required in alternatives { required.size > 0 and has_no_repeats(required) }

// A review waits for one count of each word, so a repeat would bring an answer too many.
fn has_no_repeats(words: [Word]) -> Bool {
  every later in 0..words.size {
    every earlier in 0..later { words[earlier] != words[later] }
  }
}

// The search follows no story that comes after story `after`. That isn't part of the search itself,
// since no node may know it until the feed gets there.
pub data Cancellation { search: Frozen<Search>, after: StoryNumber }

// All of a feed's cancellations, by the search's name. No node has these either.
pub type Cancellations = Map<Text, Cancellation>

// Several nodes hold the same story or search, and none of them changes it.
pub type Item = story(Frozen<Story>) | search(Frozen<Search>) | cancellation(Cancellation)

pub spec fn has_all(story: Story, words: [Word]) -> Bool {
  every word in words { story.words.has(word) }
}

// The story has all the words of some alternative, and none that the search excludes.
pub spec fn is_match(search: Search, story: Story) -> Bool {
  (any required in search.alternatives { has_all(story, required) })
    and (every word in search.excluded { not story.words.has(word) })
}

pub fn Search.matches(self, story: Story) -> Bool {
  claim result == is_match(self, story)

  @alternatives.any(required => required.all(word => story.words.has(word)))
    and not @excluded.any(word => story.words.has(word))
}

// The numbers of the stories that match, of those after `after` and up to `through`.
pub spec fn matches_between(
  search: Search,
  stories: [Frozen<Story>],
  after: Int,
  through: Int,
) -> [StoryNumber] {
  last = stories.last() else return []
  earlier = matches_between(search, stories[..stories.size - 1], after, through)
  if after < last.number <= through and is_match(search, last) {
    earlier + [last.number]
  } else {
    earlier
  }
}

// The stories are numbered 1, 2, 3 and so on.
pub spec fn is_numbered(stories: [Frozen<Story>]) -> Bool {
  every i, story in stories { story.number == i + 1 }
}

pub spec fn is_in_order(stories: [Frozen<Story>]) -> Bool {
  every later in 0..stories.size {
    every earlier in 0..later { stories[earlier].number < stories[later].number }
  }
}

// What the server for `word` has been sent of `news`, once it has heard up to story `through`.
pub spec fn stories_with(word: Word, news: [Frozen<Story>], through: Int) -> [Frozen<Story>] {
  claim if is_numbered(news) and through <= 0 { result.size == 0 }

  last = news.last() else return []
  earlier = stories_with(word, news[..news.size - 1], through)
  if last.number <= through and last.words.has(word) { earlier + [last] } else { earlier }
}

// How many of the `window` stories that end with story `as_of` have the word, in all of the news.
pub spec fn true_count(word: Word, news: [Frozen<Story>], as_of: Int, window: Int) -> Int {
  news.count(story => as_of - window < story.number <= as_of and story.words.has(word))
}
