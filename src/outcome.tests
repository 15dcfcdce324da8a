import ./fixtures { amal, one_server }
import ./protocol { CountedWord, Message, ToDesk }

fn outcome_of(reports: [ToDesk]) -> Outcome {
  var desk = Desk(one_server)
  var out = List<Message>()
  for report in reports { desk.handle(report, edit out) }
  Outcome(desk, [])
}

fn move_after(after: StoryNumber) -> Move {
  from = CountedWord { word: "rain", count: 2 }
  Move { alternative: amal, after, from, to: CountedWord { word: "flood", count: 0 } }
}

test "a story that's told twice is listed twice" {
  outcome = outcome_of([
    :matched("amal", 3),
    :filed(amal, "rain"),
    :matched("amal", 1),
    :matched("amal", 3),
  ])

  expect outcome.matches["amal"] == [1, 3, 3]
}

test "a move that's reported twice is listed twice" {
  outcome = outcome_of([:moved(move_after(4)), :moved(move_after(2)), :moved(move_after(4))])
  expect outcome.moves == [move_after(2), move_after(4), move_after(4)]
}
