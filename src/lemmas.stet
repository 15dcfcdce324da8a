// Facts about `matches_between`, `reports_between` and `stories_with`, which proofs use to join one
// stretch of stories to the next.
import ./alternative { Alternative, is_reported_by, reports_between }
import ./news {
  News, Search, Story, StoryNumber, is_in_order, is_match, is_numbered, matches_between,
  stories_with, true_count,
}
import ./protocol { Cluster }
import ./words { Word }

proof fn empty_stretch(
  alternative: Alternative,
  stories: [Frozen<Story>],
  after: Int,
  through: Int,
) {
  require every story in stories { story.number <= after or story.number > through }
  claim reports_between(alternative, stories, after, through) == []

  if stories.size > 0 {
    empty_stretch(alternative, stories[..stories.size - 1], after, through)
  }
}

pub proof fn stretch_of_one(
  alternative: Alternative,
  stories: [Frozen<Story>],
  after: Int,
  at: Int,
) {
  require is_in_order(stories), 0 <= at < stories.size
  require after < stories[at].number, at == 0 or stories[at - 1].number <= after
  claim reports_between(alternative, stories, after, stories[at].number)
    == if is_reported_by(alternative, stories[at]) { [stories[at].number] } else { [] }

  earlier = stories[..stories.size - 1]
  if at == earlier.size {
    empty_stretch(alternative, earlier, after, stories[at].number)
  } else {
    stretch_of_one(alternative, earlier, after, at)
  }
}

pub proof fn stretches_join(
  alternative: Alternative,
  stories: [Frozen<Story>],
  after: Int,
  cut: Int,
  through: Int,
) {
  require is_in_order(stories), after <= cut <= through
  claim reports_between(alternative, stories, after, cut)
      + reports_between(alternative, stories, cut, through)
    == reports_between(alternative, stories, after, through)

  if stories.last() is some(last) {
    earlier = stories[..stories.size - 1]
    stretches_join(alternative, earlier, after, cut, through)
    if last.number <= cut { empty_stretch(alternative, earlier, cut, through) }
  }
}

// A single server's matches have every story that the reader asked for, no other, and none twice.
pub proof fn each_match_is_listed_once(
  search: Search,
  news: [Frozen<Story>],
  after: Int,
  through: Int,
  number: StoryNumber,
) {
  require is_in_order(news)
  claim matches_between(search, news, after, through).count_of(number)
    == if after < number <= through
        and any story in news { story.number == number and is_match(search, story) } {
          1
        } else {
          0
        }

  if news.size > 0 {
    each_match_is_listed_once(search, news[..news.size - 1], after, through, number)
  }
}

pub proof fn matches_are_sorted(search: Search, news: [Frozen<Story>], after: Int, through: Int) {
  require is_numbered(news)

  spec found = matches_between(search, news, after, through)
  claim every number in found { number <= news.size }
  claim every i in 1..found.size { found[i - 1] < found[i] }

  if news.size > 0 {
    matches_are_sorted(search, news[..news.size - 1], after, through)
  }
}

// This is why an alternative may be filed under any word that it requires, and under no other.
pub proof fn one_word_is_enough(
  alternative: Alternative,
  word: Word,
  news: [Frozen<Story>],
  heard_through: Int,
  after: Int,
  through: Int,
) {
  require alternative.required().has(word), through <= heard_through
  claim reports_between(alternative, stories_with(word, news, heard_through), after, through)
    == reports_between(alternative, news, after, through)

  if news.size > 0 {
    one_word_is_enough(alternative, word, news[..news.size - 1], heard_through, after, through)
  }
}

pub proof fn heard_no_further(word: Text, news: [Frozen<Story>], through: Int) {
  claim every story in stories_with(word, news, through) { story.number <= through }
}

pub proof fn all_are_heard(word: Word, news: [Frozen<Story>], through: Int) {
  require is_numbered(news)
  claim every i, sent in news {
    if i < through and sent.words.has(word) {
      any story in stories_with(word, news, through) { story.number == i + 1 }
    }
  }
}

proof fn quiet_stretch(word: Word, news: [Frozen<Story>], after: Int, through: Int) {
  claim if after <= through and every story in news {
    not (after < story.number <= through and story.words.has(word))
  } {
    identical(stories_with(word, news, through), stories_with(word, news, after))
  }

  if news.size > 0 { quiet_stretch(word, news[..news.size - 1], after, through) }
}

proof fn one_more_story(word: Word, news: [Frozen<Story>], number: Int) {
  claim if is_numbered(news) and 1 <= number <= news.size and news[number - 1].words.has(word) {
    identical(
      stories_with(word, news, number),
      stories_with(word, news, number - 1) + [news[number - 1]],
    )
  }

  if news.size > 0 {
    one_more_story(word, news[..news.size - 1], number)
    quiet_stretch(word, news[..news.size - 1], number - 1, number)
  }
}

pub proof fn quiet_server(
  cluster: Cluster,
  id: Int,
  news: [Frozen<Story>],
  after: Int,
  through: Int,
) {
  require cluster.is_quiet(id, news, after, through)
  claim every word: Word {
    if cluster.home_of(word) == id {
      identical(stories_with(word, news, through), stories_with(word, news, after))
    }
  }
}

pub proof fn next_story(cluster: Cluster, id: Int, heard: Int, story: Frozen<Story>) {
  claim every news: News, word: Word {
    if cluster.is_in_turn(id, heard, :story(story), news) and cluster.home_of(word) == id {
      earlier = stories_with(word, news, heard)
      identical(
        stories_with(word, news, story.number),
        if story.words.has(word) { earlier + [story] } else { earlier },
      )
    }
  } by {
    quiet_stretch(word, news, heard, story.number - 1)
    quiet_stretch(word, news, heard, story.number)
    one_more_story(word, news, story.number)
  }
}

// This is why a server can count a word's stories from its own share of the news.
pub proof fn own_stories_are_enough(
  word: Word,
  news: [Frozen<Story>],
  heard_through: Int,
  as_of: Int,
  window: Int,
) {
  require as_of <= heard_through
  claim stories_with(word, news, heard_through)
      .count(story => as_of - window < story.number <= as_of)
    == true_count(word, news, as_of, window)

  if news.size > 0 {
    own_stories_are_enough(word, news[..news.size - 1], heard_through, as_of, window)
  }
}
