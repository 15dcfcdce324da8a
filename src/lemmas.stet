// Facts about `matches_between`, which proofs use to join one stretch of stories to the next.
import ./news { Search, Story, is_in_order, is_match, matches_between, stories_with }
import ./words { Word }

pub proof fn empty_stretch(search: Search, stories: [Frozen<Story>], after: Int, through: Int) {
  require every story in stories { story.number <= after or story.number > through }
  claim matches_between(search, stories, after, through) == []

  if stories.size > 0 {
    empty_stretch(search, stories[..stories.size - 1], after, through)
  }
}

pub proof fn stretch_of_one(search: Search, stories: [Frozen<Story>], after: Int, at: Int) {
  require is_in_order(stories), 0 <= at < stories.size
  require after < stories[at].number, at == 0 or stories[at - 1].number <= after
  claim matches_between(search, stories, after, stories[at].number)
    == if is_match(search, stories[at]) { [stories[at].number] } else { [] }

  earlier = stories[..stories.size - 1]
  if at == earlier.size {
    empty_stretch(search, earlier, after, stories[at].number)
  } else {
    stretch_of_one(search, earlier, after, at)
  }
}

pub proof fn stretches_join(
  search: Search,
  stories: [Frozen<Story>],
  after: Int,
  cut: Int,
  through: Int,
) {
  require is_in_order(stories), after <= cut <= through
  claim matches_between(search, stories, after, cut)
      + matches_between(search, stories, cut, through)
    == matches_between(search, stories, after, through)

  if stories.last() is some(last) {
    earlier = stories[..stories.size - 1]
    stretches_join(search, earlier, after, cut, through)
    if last.number <= cut { empty_stretch(search, earlier, cut, through) }
  }
}

// This is why a search may be filed under any word that it requires, and under no other.
pub proof fn one_word_is_enough(
  search: Search,
  word: Word,
  news: [Frozen<Story>],
  heard_through: Int,
  after: Int,
  through: Int,
) {
  require search.required.has(word), through <= heard_through
  claim matches_between(search, stories_with(word, news, heard_through), after, through)
    == matches_between(search, news, after, through)

  if news.size > 0 {
    one_word_is_enough(search, word, news[..news.size - 1], heard_through, after, through)
  }
}
