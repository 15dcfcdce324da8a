// What the desk and the servers have to show once messages have settled, in an order that doesn't
// depend on when their messages arrived.
import ./alternative { AlternativeId }
import ./desk { Desk }
import ./news { StoryNumber }
import ./protocol { Move }
import ./words { Word }

pub data Outcome {
  matches: Map<Text, List<StoryNumber>> = Map(),  // by name, for each search that has any
  first_words: Map<AlternativeId, Word> = Map(),
  moves: List<Move> = [],
  comparisons: List<Int> = [],  // by server
}

pub fn Outcome.new(desk: Desk, take comparisons: List<Int>) -> Outcome {
  // It only sorts the desk's reports. Dropping a repeat would hide it from the check.
  claim identical(result.first_words, desk.first_words)
  claim every name: Text {
    is_permutation(result.matches_of(name), desk.matches_of(name))
      and result.matches_of(name).is_sorted()
  }

  claim is_permutation(result.moves, desk.moves)

  var matches = Map<Text, List<StoryNumber>>()
  for name, found in desk.matches { matches[name] = found.sorted() }
  moves =
    desk.moves.sorted_by(move => (move.after, move.alternative.search[..], move.alternative.index))
  Outcome { matches, first_words: desk.first_words, moves, comparisons }
}

pub fn Outcome.matches_of(self, search: Text) -> [StoryNumber] {
  if @matches.get(search) is some(found) { found } else { [] }
}

// Returns none if the alternative was lost.
pub fn Outcome.first_word(self, search: Text, index: Size) -> read Word? {
  @first_words.get(AlternativeId { search, index })
}
