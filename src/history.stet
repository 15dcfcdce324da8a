// The stories that have had one word, as that word's server keeps them. They give the word's recent
// count at any story, and let an alternative that has just moved here catch up.
import ./news { Story, StoryNumber, is_in_order }

// How many of the latest stories count as recent.
pub type Window = Int where it >= 1

pub type History { pub readonly stories: List<Frozen<Story>> = [] }
  claim is_in_order(@stories)

pub fn History.new() -> History { History {} }

pub fn History.add(edit self, story: Frozen<Story>) {
  require @stories.size == 0 or @stories[@stories.size - 1].number < story.number
  claim identical(@stories, old @stories + [story])

  @stories.push(story)
}

// Returns the position of the first story after story `number`.
pub fn History.position_after(self, number: Int) -> Size {
  claim result <= @stories.size
  claim every i in 0..@stories.size { (i < result) == (@stories[i].number <= number) }

  @stories.partition_point(story => story.number <= number)
}

// Returns how many of the `window` stories that end with story `as_of` had the word.
pub fn History.recent_count(self, as_of: StoryNumber, window: Window) -> Size {
  claim result == @stories.count(story => as_of - window < story.number <= as_of)

  @position_after(as_of) - @position_after(as_of - window)
}
