// What can be told of a server from its duties.
part of server

proof fn review_holds_search(server: Server, sent: [Message], name: Text) {
  claim every news: News {
    server.duties(sent, :hold(name), news) >= Int(server.reviews.has(name))
  }
}

// Only its own waits count against a server.
pub proof fn duties_are_not_negative(server: Server, duty: Duty, news: [Frozen<Story>]) {
  claim duty.is_reply_to(server.id) or server.duties([], duty, news) >= 0
}

// A message is expected if taking it on would leave the server with no duty too many.
pub proof fn is_expected(server: Server, message: ToServer, news: [Frozen<Story>]) {
  require every duty: Duty {
    if duty is :hold(_) or duty.is_reply_to(server.id) {
      server.duties([], duty, news) + duties.of_request(server.id, message, duty, news)
        <= Int(duty is :hold(_))
    }
  }

  claim server.expects(message, [], news)

  if message is :answer(answer) {
    duty = Duty.answer(Question {
      asker: server.id,
      search: answer.search,
      word: answer.word,
      as_of: answer.as_of,
    })

    prove server.duties([], duty, news) < 0
    prove if not server.awaits(answer) {
      every review in server.reviews.values() { review.duties(server.id, duty, news) >= 0 }
    }
  } else if message is :latest_is(_) {
    prove server.duties([], :send_latest(server.id), news) < 0
  }
}
