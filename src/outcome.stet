// What the desk and the servers have to show once messages have settled, in an order that doesn't
// depend on when their messages arrived.
import ./desk { Desk }
import ./news { StoryNumber }
import ./protocol { Move }
import ./words { Word }

pub data Outcome {
  searches: Map<Text, SearchOutcome>,  // by name
  moves: List<Move>,
  comparisons: List<Int>,  // by server
}

pub data SearchOutcome { first_word: Word, matches: List<StoryNumber> }

pub fn Outcome.new(desk: Desk, take comparisons: List<Int>) -> Outcome {
  var searches = Map<Text, SearchOutcome>()
  for name, first_word in desk.first_words {
    matches = if desk.matches.get(name) is some(found) { found.sorted() } else { [] }
    searches[name] = SearchOutcome { first_word, matches }
  }

  Outcome {
    searches,
    moves: desk.moves.sorted_by(move => (move.after, move.search[..])),
    comparisons,
  }
}
