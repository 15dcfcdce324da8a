// The alternatives of a search, which servers file and move on their own. A story that fits several
// is reported by just the first of them. Any server can tell which that is from the search and the
// story, so no match is repeated, wherever the others are and however far they have got.
import ./news { Search, Story, StoryNumber, has_all, is_match }
import ./words { Word }

pub data Alternative { search: Frozen<Search>, index: Size } where index < search.alternatives.size

pub data AlternativeId { search: Text, index: Size }

pub fn Alternative.id(self) -> AlternativeId {
  AlternativeId { search: @search.name, index: @index }
}

pub fn Alternative.required(self) -> [Word] { @search.alternatives[@index] }

// The story matches the search, and this is the first alternative whose words it has.
pub spec fn is_reported_by(alternative: Alternative, story: Story) -> Bool {
  is_match(alternative.search, story)
    and has_all(story, alternative.required())
    and every i in 0..alternative.index { not has_all(story, alternative.search.alternatives[i]) }
}

// One call of this is one comparison.
pub fn Alternative.reports(self, story: Story) -> Bool {
  claim result == is_reported_by(self, story)

  @required().all(word => story.words.has(word))
    and not @search.excluded.any(word => story.words.has(word))
    and not @search.alternatives[..@index].any(words => words.all(word => story.words.has(word)))
}

// The numbers of the stories that it reports, of those after `after` and up to `through`.
pub spec fn reports_between(
  alternative: Alternative,
  stories: [Frozen<Story>],
  after: Int,
  through: Int,
) -> [StoryNumber] {
  claim every number in result { number <= through }

  last = stories.last() else return []
  earlier = reports_between(alternative, stories[..stories.size - 1], after, through)
  if after < last.number <= through and is_reported_by(alternative, last) {
    earlier + [last.number]
  } else {
    earlier
  }
}
