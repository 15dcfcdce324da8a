// An alternative as a server holds it. The filing carries the number of the last story that it has
// dealt with, and whichever server has it carries on from there. Every story that it reports has
// the word that it's filed under, so that word's stories are the only ones it needs to see.
import ./alternative { Alternative, reports_between }
import ./history { History, Window }
import ./lemmas
import ./news { StoryNumber }
import ./words { Word }

pub data Policy {
  window: Window,
  hot: HotCount,  // the recent count at which a word is common enough to move away from
}

pub type HotCount = Int where it >= 1

pub type Filing {
  pub readonly alternative: Alternative,
  pub readonly word: Word,
  pub readonly compared_through: StoryNumber,
  // The story at which its words' counts were last compared, and the count of `word` then.
  reviewed_at: StoryNumber,
  reviewed_count: Size = 0,
}
  // An alternative is filed only under a word that it requires.
  claim @alternative.required().has(@word)
  claim @compared_through >= @alternative.search.saved_after

pub data Progress {
  matches: List<StoryNumber> = [],
  comparisons: Int = 0,
  needs_review: Bool = false,
}

// A new alternative starts under its first word, whose server then looks for the rarest.
pub fn Filing.new(alternative: Alternative) -> Filing {
  claim identical(result.alternative, alternative)
  claim result.compared_through == alternative.search.saved_after

  Filing {
    alternative,
    word: alternative.required()[0],
    compared_through: alternative.search.saved_after,
    reviewed_at: alternative.search.saved_after,
  }
}

// Compares the alternative with the stories that it hasn't seen in `history`, which is its word's,
// and with none after story `through`. It stops early, after a story that calls for a review.
pub fn Filing.catch_up(edit self, history: History, policy: Policy, through: Int) -> Progress {
  claim identical(@alternative, old @alternative) and @word == old @word
  claim old @compared_through <= @compared_through <= max(old @compared_through, through)
  claim @compared_through == old @compared_through
    or any story in history.stories { story.number == @compared_through }
  claim result.matches
    == reports_between(@alternative, history.stories, old @compared_through, @compared_through)
  claim result.needs_review or every story in history.stories {
    story.number <= @compared_through or story.number > through
  }

  var progress = Progress {}, at = history.position_after(@compared_through)
  spec start = @compared_through
  while at < history.stories.size
      and history.stories[at].number <= through
      and not progress.needs_review {
    // The matches so far are those of the stories that have been dealt with.
    invariant progress.matches
      == reports_between(@alternative, history.stories, start, @compared_through)

    story = history.stories[at]
    proof lemmas.stretch_of_one(@alternative, history.stories, @compared_through, at)
    proof lemmas.stretches_join(
      @alternative, history.stories, start, @compared_through, story.number,
    )
    if @alternative.reports(story) { progress.matches.push(story.number) }
    progress.comparisons += 1
    @compared_through = story.number
    progress.needs_review = @is_due(history.recent_count(story.number, policy.window), policy)
    at += 1
  }

  progress
}

// A filing under a hot word is reviewed when that word's count has doubled since its last review,
// or a whole window has passed, in which another of its words may have gone quiet. Reviewing it at
// every story would cost more than the comparisons that a move saves.
fn Filing.is_due(self, count: Int, policy: Policy) -> Bool {
  @alternative.required().size > 1
    and count >= policy.hot
    and (count >= 2 * @reviewed_count or @compared_through - @reviewed_at >= policy.window)
}

// Ends a review by filing the alternative under its rarest word. `counts` has the recent count of
// each required word at story `compared_through`.
pub fn Filing.refile(edit self, counts: Map<Word, Size>) {
  proved require every word in @alternative.required() { counts.has(word) }
  claim identical(@alternative, old @alternative) and @compared_through == old @compared_through
  claim every word in @alternative.required() { counts[@word] <= counts[word] }

  // It moves only to a word with a lower recent count.
  claim @word == old @word or counts[@word] < counts[old @word]

  rarest = @alternative.required().min_by(word => counts[word]) else panic("it requires a word")
  if counts[rarest] < counts[@word] { @word = rarest }
  @reviewed_at = @compared_through
  @reviewed_count = counts[@word]
}
