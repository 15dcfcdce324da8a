// The terms that a server's claims use to compare it with all of the news.
part of server

spec fn Server.stories_of(self, word: Word) -> [Frozen<Story>] {
  if @shelves.get(word) is some(shelf) { shelf.history.stories } else { [] }
}

// The word's history is what it was `before`, with the story added if `is_added`.
spec fn Server.has_gained(
  self,
  before: Server,
  word: Word,
  story: Frozen<Story>,
  is_added: Bool,
) -> Bool {
  earlier = before.stories_of(word)
  identical(@stories_of(word), if is_added { earlier + [story] } else { earlier })
}

// The word's history is just that word's stories up to `heard_through`.
spec fn Server.has_full_history(self, word: Word, news: [Frozen<Story>]) -> Bool {
  identical(@stories_of(word), stories_with(word, news, @heard_through))
}

// The same is true of each of the server's words.
pub spec fn Server.has_heard(self, news: [Frozen<Story>]) -> Bool {
  every word: Word {
    if @is_home_of(word) { @has_full_history(word, news) }
  }
}

// The story is the desk's next message, and the server has all of its stories before that.
spec fn Server.is_next(self, story: Frozen<Story>, news: [Frozen<Story>]) -> Bool {
  @has_heard(news) and @cluster.is_in_turn(@id, @heard_through, :story(story), news)
}

// What the server holds belongs here, and the counts that it has collected or sent are true.
pub spec fn Server.is_sound(self, sent: [Message], news: [Frozen<Story>]) -> Bool {
  @id < @cluster.servers
    and @cluster.are_sound(sent, news)
    and (every question in @early_questions.items() {
      @is_home_of(question.word) and question.asker < @cluster.servers
    })
    and (every word, _ in @shelves { @is_home_of(word) })
    and (every _, review in @reviews { review.is_sound(@cluster, news) })
}

spec fn Review.is_sound(self, cluster: Cluster, news: [Frozen<Story>]) -> Bool {
  every word, count in @counts {
    cluster.is_true_count(count, word, @filing.compared_through, news)
  }
}

// The message is the desk's next one, or is one that a server may send.
pub spec fn Server.can_receive(self, message: ToServer, news: [Frozen<Story>]) -> Bool {
  @cluster.is_in_turn(@id, @heard_through, message, news)
    or @cluster.is_sound_request(@id, message, news)
}

// Nothing that the server holds or has sent goes past a cancellation, and it has dropped no
// alternative short of one.
pub spec fn Server.stops_at(
  self,
  cancellations: Cancellations,
  sent: [Message],
  news: [Frozen<Story>],
) -> Bool {
  cutoffs.allow_messages(cancellations, sent)
    and (every name, after in @cancelled_after {
      cancellations.get(name) is some(listed) and after == listed.after and after <= @heard_through
    })
    and (every _, shelf in @shelves {
      every filing in shelf.filings { cutoffs.allow_filing(cancellations, filing) }
    })
    and (every _, review in @reviews { cutoffs.allow_filing(cancellations, review.filing) })
    and (every filing in @dropped { cutoffs.allow_dropping(cancellations, filing, news) })
}

// The server knows of each cancellation before story `number`, if it could hold that search.
pub spec fn Server.is_ready_for(self, number: Int, cancellations: Cancellations) -> Bool {
  every name, cancellation in cancellations {
    if cancellation.after < number and @cluster.could_hold(@id, cancellation.search) {
      @cancelled_after.has(name)
    }
  }
}

// The word is this server's, which has had its stories and cancellations up to `heard_through`.
spec fn Server.is_current(
  self,
  word: Word,
  cancellations: Cancellations,
  news: [Frozen<Story>],
) -> Bool {
  is_numbered(news)
    and @is_home_of(word)
    and @has_full_history(word, news)
    and @is_ready_for(@heard_through, cancellations)
}

// How many times the server has the duty, or has passed it on in `sent`. An alternative that it has
// dropped keeps the duties that were left, so those are never done.
pub spec fn Server.duties(self, sent: [Message], duty: Duty, news: [Frozen<Story>]) -> Int {
  @shelves.values().sum(shelf => filings_duties(shelf.filings, duty, news))
    + @reviews.values().sum(review => review.duties(@id, duty, news))
    + filings_duties(@dropped, duty, news)
    + @early_questions.items().count(question => duty == :answer(question))
    - Int(@is_asking_desk and duty == :send_latest(@id))
    + duties.of_messages(sent, duty, news)
}

spec fn filings_duties(filings: [Filing], duty: Duty, news: [Frozen<Story>]) -> Int {
  claim result >= 0

  filings.sum(filing => duties.of_filing(filing, duty, news))
}

spec fn Review.duties(self, id: Int, duty: Duty, news: [Frozen<Story>]) -> Int {
  duties.of_filing(@filing, duty, news)
    + Int(@reason == :new_alternative and duty == :announce(@filing.alternative.id()))
    - Int(
      duty is :answer(question)
        and question.asker == id
        and question.alternative == @filing.alternative.id()
        and @awaits(question.word, question.as_of)
    )
}

spec fn Review.awaits(self, word: Word, as_of: Int) -> Bool {
  as_of == @filing.compared_through
    and @filing.alternative.required().has(word)
    and not @counts.has(word)
}

pub spec fn Server.awaits(self, answer: Answer) -> Bool {
  @reviews.get(answer.alternative) is some(review) and review.awaits(answer.word, answer.as_of)
}

spec fn Server.holds_none_twice(self, sent: [Message], news: [Frozen<Story>]) -> Bool {
  every id: AlternativeId { @duties(sent, :hold(id), news) <= 1 }
}

// Dealing with the story loses no duty, and copies none. `before` is the server as the story came.
spec fn Server.keeps_duties(
  self,
  sent: [Message],
  story: Frozen<Story>,
  before: Server,
  sent_before: [Message],
) -> Bool {
  every news: News, duty: Duty {
    if before.is_next(story, news) and before.holds_none_twice(sent_before, news) {
      @duties(sent, duty, news) == before.duties(sent_before, duty, news)
    }
  }
}

// Dealing with the story goes past no cancellation, if the server had heard of each in time.
spec fn Server.keeps_to_cancellations(
  self,
  sent: [Message],
  story: Frozen<Story>,
  before: Server,
  sent_before: [Message],
) -> Bool {
  every news: News, cancellations: Cancellations {
    if before.is_next(story, news)
        and before.is_ready_for(story.number, cancellations)
        and before.stops_at(cancellations, sent_before, news) {
      @stops_at(cancellations, sent, news)
    }
  }
}

// The message isn't a second copy of an alternative, or a reply that the server isn't waiting for.
pub spec fn Server.expects(
  self,
  message: ToServer,
  sent: [Message],
  news: [Frozen<Story>],
) -> Bool {
  (every id: AlternativeId {
    @duties(sent, :hold(id), news) + duties.of_request(@id, message, :hold(id), news) <= 1
  })
    and (if message is :answer(answer) { @awaits(answer) })
    and (if message is :latest_is(_) { @is_asking_desk })
}

// A question that has to wait isn't forgotten, since a reply from the desk is on its way.
pub spec fn Server.asks_if_behind(self) -> Bool { @has_no_questions() or @is_asking_desk }

pub spec fn Server.has_no_questions(self) -> Bool { @early_questions.size == 0 }

pub spec fn Server.copies_of(self, id: AlternativeId) -> Int {
  @shelves.values().sum(shelf => shelf.filings.count(filing => filing.alternative.id() == id))
    + @reviews.values().count(review => review.filing.alternative.id() == id)
}

pub spec fn Server.times_dropped(self, id: AlternativeId) -> Int {
  @dropped.count(filing => filing.alternative.id() == id)
}
