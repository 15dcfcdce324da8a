import ./alternative { Alternative }
import ./feed
import ./filing { Policy }
import ./fixtures { amal, one_server }
import ./news { Cancellation }

const strike_feed = """
  search amal: port strike
  story: Port opens
  story: Port strike
  story: Port strike goes on
  story: Port is quiet
  """

fn Server.replies(edit self, message: ToServer) -> List<Message> {
  var out = List<Message>()
  @handle(message, edit out)
  out
}

fn question_about(word: Str, as_of: StoryNumber) -> Question {
  Question { asker: 0, alternative: amal, word, as_of }
}

fn answer_of(word: Str, as_of: StoryNumber, count: Size) -> ToServer {
  :answer(Answer { alternative: amal, word, as_of, count })
}

test "a server that's ahead gives the count at the story that was asked about" {
  var server = Server(0, one_server)
  for story in feed.parse(strike_feed).stories { _ = server.replies(:story(story)) }
  expect server.replies(:question(question_about("port", 2)))
    == [:to_server(0, answer_of("port", as_of: 2, count: 2))]
}

test "a server that's behind asks the desk once, and answers when it has caught up" {
  var server = Server(0, one_server)
  expect server.replies(:question(question_about("port", 3))) == [:to_desk(:what_is_latest(0))]
  expect server.replies(:story(feed.parse(strike_feed).stories[0])).is_empty()
  expect server.replies(:latest_is(3)) == [:to_server(0, answer_of("port", as_of: 3, count: 1))]
}

test "a server asks the desk again if its reply is older than the question" {
  var server = Server(0, one_server)
  _ = server.replies(:question(question_about("port", 3)))
  _ = server.replies(:question(question_about("strike", 5)))
  expect server.replies(:latest_is(4))
    == [:to_server(0, answer_of("port", as_of: 3, count: 0)), :to_desk(:what_is_latest(0))]
}

test "stories that arrive during a move are compared once, under the new word" {
  parsed = feed.parse(strike_feed)
  var server = Server(0, one_server)
  _ = server.replies(:handover(Filing(Alternative { search: parsed.searches["amal"], index: 0 })))
  expect server.replies(:story(parsed.stories[0])).is_empty()
  expect server.replies(:story(parsed.stories[1])) == [
    :to_desk(:matched("amal", 2)),
    :to_server(0, :question(question_about("port", 2))),
    :to_server(0, :question(question_about("strike", 2))),
  ]

  for story in parsed.stories[2..] { expect server.replies(:story(story)).is_empty() }
  expect server.replies(answer_of("strike", as_of: 2, count: 1)).is_empty()
  [:to_desk(:moved(move)), :to_server(0, handover)] = server.replies(
    answer_of("port", as_of: 2, count: 2)
  ) else {
    panic("expected a move and a handover")
  }

  expect move == Move {
    alternative: amal,
    after: 2,
    from: CountedWord { word: "port", count: 2 },
    to: CountedWord { word: "strike", count: 1 },
  }

  expect server.replies(handover)[0] == :to_desk(:matched("amal", 3))
  expect server.comparisons == 3
}

fn amal_filed() -> ToServer {
  :handover(Filing(Alternative { search: feed.parse(strike_feed).searches["amal"], index: 0 }))
}

fn amal_cancelled(after: StoryNumber) -> ToServer {
  :cancellation(Cancellation { search: feed.parse(strike_feed).searches["amal"], after })
}

test "an alternative that's cancelled on its shelf is never compared again, and is dropped" {
  stories = feed.parse(strike_feed).stories
  var server = Server(0, one_server)
  _ = server.replies(amal_filed())
  _ = server.replies(:story(stories[0]))
  expect server.replies(amal_cancelled(after: 1)).is_empty()
  for story in stories[1..] {
    expect server.replies(:story(story)).is_empty()
    expect server.shelves["port"].filings.is_empty()
  }

  expect server.comparisons == 1
}

test "an alternative that arrives after its cancellation gets just the stories before that" {
  stories = feed.parse(strike_feed).stories
  var server = Server(0, Cluster { ..one_server, policy: Policy { window: 10, hot: 10 } })
  for story in stories[..2] { _ = server.replies(:story(story)) }
  _ = server.replies(amal_cancelled(after: 2))
  for story in stories[2..] { _ = server.replies(:story(story)) }
  expect server.replies(amal_filed()) == [:to_desk(:matched("amal", 2))]
  expect server.comparisons == 2 and server.shelves["port"].filings.is_empty()
}

test "an alternative that's cancelled during a review finishes its move, and gets no more" {
  stories = feed.parse(strike_feed).stories
  var server = Server(0, one_server)
  _ = server.replies(amal_filed())
  for story in stories[..2] { _ = server.replies(:story(story)) }
  _ = server.replies(amal_cancelled(after: 2))
  for story in stories[2..] { expect server.replies(:story(story)).is_empty() }
  _ = server.replies(answer_of("strike", as_of: 2, count: 1))
  [:to_desk(:moved(move)), :to_server(0, handover)] = server.replies(
    answer_of("port", as_of: 2, count: 2)
  ) else {
    panic("expected a move and a handover")
  }

  expect move.after == 2 and server.replies(handover).is_empty()
  expect server.comparisons == 2 and server.shelves["strike"].filings.is_empty()
}
