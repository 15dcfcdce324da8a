// Why a server's steps keep its claims, and what can be told of a server from its duties.
part of server

proof fn review_holds_alternative(server: Server, sent: [Message], id: AlternativeId) {
  claim every news: News {
    server.duties(sent, :hold(id), news) >= Int(server.reviews.has(id))
  }
}

// `waiting` has been taken off a shelf, and its first filing is the next to be advanced.
proof fn review_would_be_second_copy(server: Server, sent: [Message], waiting: [Filing]) {
  require waiting.size > 0

  spec id = waiting[0].alternative.id()
  claim every news: News {
    server.duties(sent, :hold(id), news) + filings_duties(waiting, :hold(id), news)
      >= 1 + Int(server.reviews.has(id))
  }
}

// In this lemma and the next, `before` and `after` are a filing as it starts and ends a catch-up.
proof fn sheds_just_its_matches(server: Server, before: Filing, after: Filing) {
  spec (alternative, stories) = (before.alternative, server.stories_of(before.word))
  spec (from, to) = (before.compared_through, after.compared_through)

  require identical(alternative, after.alternative), from <= to
  require from == to or any story in stories { story.number == to }

  claim every news: News, duty: Duty {
    if is_numbered(news) and server.has_full_history(before.word, news) {
      duties.of_filing(before, duty, news)
        == duties.of_filing(after, duty, news) + duties.of_matches(
          alternative.search.name,
          reports_between(alternative, stories, from, to),
          duty,
        )
    }
  } by {
    duties.catching_up(before, after, server.heard_through, duty, news)
  }
}

proof fn stops_at_its_cancellation(
  server: Server,
  before: Filing,
  after: Filing,
  needs_review: Bool,
) {
  spec stories = server.stories_of(before.word)
  spec (from, to) = (before.compared_through, after.compared_through)
  spec cancelled_after = server.cancelled_after.get(before.alternative.search.name)

  require identical(before.alternative, after.alternative), before.word == after.word
  require from == to or any story in stories { story.number == to }
  require if cancelled_after is some(last) {
    to <= max(from, last)
      and (needs_review or every story in stories { story.number <= to or story.number > last })
  }

  claim every news: News, cancellations: Cancellations {
    if server.is_current(before.word, cancellations, news)
        and server.stops_at(cancellations, [], news)
        and cutoffs.allow_filing(cancellations, before) {
      cutoffs.allow_filing(cancellations, after)
        and (needs_review
          or cancelled_after is none
          or cutoffs.allow_dropping(cancellations, after, news))
    }
  } by {
    lemmas.heard_no_further(before.word, news, server.heard_through)
    lemmas.all_are_heard(before.word, news, server.heard_through)
  }
}

// Only its own waits count against a server.
pub proof fn duties_are_not_negative(server: Server, duty: Duty, news: [Frozen<Story>]) {
  claim duty.is_reply_to(server.id) or server.duties([], duty, news) >= 0
}

// A message is expected if taking it on would leave the server with no duty too many.
pub proof fn is_expected(server: Server, message: ToServer, news: [Frozen<Story>]) {
  require every duty: Duty {
    if duty is :hold(_) or duty.is_reply_to(server.id) {
      server.duties([], duty, news) + duties.of_request(server.id, message, duty, news)
        <= Int(duty is :hold(_))
    }
  }

  claim server.expects(message, [], news)

  if message is :answer(answer) {
    duty = Duty.answer(Question {
      asker: server.id,
      alternative: answer.alternative,
      word: answer.word,
      as_of: answer.as_of,
    })

    prove server.duties([], duty, news) < 0
    prove if not server.awaits(answer) {
      every review in server.reviews.values() { review.duties(server.id, duty, news) >= 0 }
    }
  } else if message is :latest_is(_) {
    prove server.duties([], :send_latest(server.id), news) < 0
  }
}

pub proof fn waits_for_desk(server: Server, asker: ServerId, news: [Frozen<Story>]) {
  claim server.duties([], :send_latest(asker), news) <= 0
  claim if asker == server.id
      and server.asks_if_behind()
      and server.duties([], :send_latest(asker), news) == 0 {
    server.has_no_questions()
  }
}

pub proof fn owes_no_answer(server: Server, question: Question, news: [Frozen<Story>]) {
  require server.has_no_questions()
  claim server.duties([], :answer(question), news) <= 0
}

// A server that waits for nothing, and has had all of its stories, has nothing left to report.
pub proof fn owes_no_report(
  server: Server,
  duty: Duty,
  cancellations: Cancellations,
  news: [Frozen<Story>],
) {
  require duty.is_wanted_report(cancellations), server.stops_at(cancellations, [], news)
  require is_numbered(news), server.has_heard(news), server.is_sound([], news)
  require server.cluster.is_quiet(server.id, news, server.heard_through, news.size)
  require server.has_no_questions(),
    every question: Question { server.duties([], :answer(question), news) == 0 }
  claim server.duties([], duty, news) == 0

  if server.reviews.values().first() is some(review)
      and review.filing.alternative.required().first_where(word => not review.counts.has(word))
        is some(word) {
    question = Question {
      asker: server.id,
      alternative: review.filing.alternative.id(),
      word,
      as_of: review.filing.compared_through,
    }

    prove server.duties([], :answer(question), news) < 0
  }

  // An alternative that was dropped has only left the stories after its cancellation untold.
  prove every filing in server.dropped { duties.of_filing(filing, duty, news) == 0 }
  prove every word, shelf in server.shelves { filings_duties(shelf.filings, duty, news) == 0 } by {
    prove every filing in shelf.filings { duties.of_filing(filing, duty, news) == 0 } by {
      lemmas.all_are_heard(word, news, server.heard_through)
    }
  }
}

pub proof fn copies_are_duties(server: Server, id: AlternativeId, news: [Frozen<Story>]) {
  claim server.copies_of(id) + server.times_dropped(id) == server.duties([], :hold(id), news)
}

pub proof fn drops_only_cancelled(
  server: Server,
  id: AlternativeId,
  cancellations: Cancellations,
  news: [Frozen<Story>],
) {
  require server.stops_at(cancellations, [], news)
  claim server.times_dropped(id) == 0 or cancellations.has(id.search)
}
