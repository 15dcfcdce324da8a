// What the desk and the servers have to show once messages have settled, in an order that doesn't
// depend on when their messages arrived.
import ./desk { Desk }
import ./news { StoryNumber }
import ./protocol { Move }
import ./words { Word }

pub data Outcome {
  searches: Map<Text, SearchOutcome>,  // by name
  moves: List<Move>,
  comparisons: List<Int>,  // by server
}

pub data SearchOutcome { first_word: Word, matches: List<StoryNumber> }

pub fn Outcome.new(desk: Desk, take comparisons: List<Int>) -> Outcome {
  // It only sorts the desk's reports. Dropping a repeat would hide it from the check.
  claim every name: Text { result.searches.has(name) == desk.first_words.has(name) }
  claim every name, found in result.searches {
    is_permutation(found.matches, desk.matches_of(name)) and found.matches.is_sorted()
  }

  claim is_permutation(result.moves, desk.moves)

  var searches = Map<Text, SearchOutcome>()
  for name, first_word in desk.first_words {
    matches = if desk.matches.get(name) is some(found) { found.sorted() } else { [] }
    searches[name] = SearchOutcome { first_word, matches }
  }

  Outcome {
    searches,
    moves: desk.moves.sorted_by(move => (move.after, move.search[..])),
    comparisons,
  }
}
