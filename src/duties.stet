// A way to account for the work that's left, so that claims can say that none is lost or done
// twice. Each duty is with one message or one node at a time, and handling a message only passes it
// on.
import ./alternative { Alternative, AlternativeId, is_reported_by, reports_between }
import ./cutoffs
import ./filing { Filing }
import ./lemmas
import ./news {
  Cancellations, Item, News, Search, Story, StoryNumber, has_all, is_match, is_numbered,
  stories_with,
}
import ./protocol { Message, Question, ServerId, ToDesk, ToServer }

pub type Duty =
  | hold(AlternativeId)                     // Keep this alternative.
  | announce(AlternativeId)                 // Tell the desk where it was first filed.
  | tell(search: Text, story: StoryNumber)  // Tell the desk of this match.
  // A server that waits for one of these replies counts as -1, so that they add up to 0.
  | answer(Question)
  | send_latest(asker: ServerId)

pub spec fn Duty.is_reply_to(self, id: Int) -> Bool {
  (self is :answer(question) and question.asker == id)
    or (self is :send_latest(asker) and asker == id)
}

// The desk should hear this in the end, since it isn't of a story after the search was cancelled.
pub spec fn Duty.is_wanted_report(self, cancellations: Cancellations) -> Bool {
  self is :announce(_)
    or (self is :tell(search, story) and cutoffs.allow_story(cancellations, search, story))
}

// Each function below says how many times something has the duty.

// Whoever has an alternative has to tell of each story that it reports, after those that it has
// been compared with.
pub spec fn of_alternative(
  alternative: Alternative,
  compared_through: Int,
  duty: Duty,
  news: [Frozen<Story>],
) -> Int {
  claim 0 <= result <= 1

  match duty {
    :hold(id) => Int(id == alternative.id())
    :tell(name, number) => Int(
      name == alternative.search.name
        and number > compared_through
        and 1 <= number <= news.size
        and is_reported_by(alternative, news[number - 1])
    )
    :announce(_) | :answer(_) | :send_latest(_) => 0
  }
}

pub spec fn of_filing(filing: Filing, duty: Duty, news: [Frozen<Story>]) -> Int {
  of_alternative(filing.alternative, filing.compared_through, duty, news)
}

pub spec fn of_new_alternative(alternative: Alternative, duty: Duty, news: [Frozen<Story>]) -> Int {
  of_alternative(alternative, alternative.search.saved_after, duty, news)
    + Int(duty == :announce(alternative.id()))
}

// A search brings one duty for each story that matches, however many alternatives that story has.
pub spec fn of_new_search(search: Search, duty: Duty, news: [Frozen<Story>]) -> Int {
  match duty {
    :hold(id) | :announce(id) =>
      Int(id.search == search.name and id.index < search.alternatives.size)
    :tell(name, number) => Int(
      name == search.name
        and search.saved_after < number <= news.size
        and is_match(search, news[number - 1])
    )
    :answer(_) | :send_latest(_) => 0
  }
}

// The part of that which falls to the search's first `count` alternatives.
pub spec fn of_alternatives(search: Search, count: Int, duty: Duty, news: [Frozen<Story>]) -> Int {
  is_theirs = match duty {
    :hold(id) | :announce(id) => id.index < count
    :tell(_, number) => 1 <= number <= news.size and any i, required in search.alternatives {
      i < count and has_all(news[number - 1], required)
    }
    :answer(_) | :send_latest(_) => false
  }

  if is_theirs { of_new_search(search, duty, news) } else { 0 }
}

// An alternative takes on just the duties that those before it have left.
pub proof fn one_more_alternative(alternative: Alternative) {
  claim every news: News, duty: Duty {
    of_alternatives(alternative.search, alternative.index + 1, duty, news)
      == of_alternatives(alternative.search, alternative.index, duty, news)
        + of_new_alternative(alternative, duty, news)
  }
}

pub spec fn of_item(item: Item, duty: Duty, news: [Frozen<Story>]) -> Int {
  if item is :search(search) { of_new_search(search, duty, news) } else { 0 }
}

// The message is on its way to server `id`.
pub spec fn of_request(id: Int, message: ToServer, duty: Duty, news: [Frozen<Story>]) -> Int {
  match message {
    :story(_) | :cancellation(_) => 0
    :new_alternative(alternative) => of_new_alternative(alternative, duty, news)
    :latest_is(_) => Int(duty is :send_latest(asker) and asker == id)
    :question(question) => Int(duty == :answer(question))
    :answer(answer) => Int(
      duty is :answer(question)
        and question.asker == id
        and question.alternative == answer.alternative
        and question.word == answer.word
        and question.as_of == answer.as_of
    )
    :handover(filing) => of_filing(filing, duty, news)
  }
}

pub spec fn of_report(message: ToDesk, duty: Duty) -> Int {
  match message {
    :matched(search, story) => Int(duty == :tell(search, story))
    :filed(id, _) => Int(duty == :announce(id))
    :moved(_) => 0
    :what_is_latest(asker) => Int(duty == :send_latest(asker))
  }
}

pub spec fn of_message(message: Message, duty: Duty, news: [Frozen<Story>]) -> Int {
  claim result >= 0

  match message {
    :to_server(id, request) => of_request(id, request, duty, news)
    :to_desk(report) => of_report(report, duty)
  }
}

pub spec fn of_messages(messages: [Message], duty: Duty, news: [Frozen<Story>]) -> Int {
  claim result >= 0

  messages.sum(message => of_message(message, duty, news))
}

pub spec fn of_matches(search: Text, matches: [StoryNumber], duty: Duty) -> Int {
  matches.count(story => duty == :tell(search, story))
}

// The duties that a filing sheds as it catches up are just the matches that it finds.
pub proof fn catching_up(
  before: Filing,
  after: Filing,
  heard_through: Int,
  duty: Duty,
  news: [Frozen<Story>],
) {
  spec alternative = before.alternative
  spec history = stories_with(before.word, news, heard_through)
  spec (from, to) = (before.compared_through, after.compared_through)

  require is_numbered(news), identical(alternative, after.alternative), from <= to
  require from == to or any story in history { story.number == to }

  claim of_filing(before, duty, news)
    == of_filing(after, duty, news)
      + of_matches(alternative.search.name, reports_between(alternative, history, from, to), duty)

  if from < to {
    lemmas.one_word_is_enough(alternative, before.word, news, heard_through, from, to)
    matches_are_duties(alternative, from, to, duty, news)
  }
}

proof fn matches_are_duties(
  alternative: Alternative,
  from: Int,
  to: Int,
  duty: Duty,
  news: [Frozen<Story>],
) {
  require is_numbered(news), from <= to
  claim of_matches(alternative.search.name, reports_between(alternative, news, from, to), duty)
    == of_alternative(alternative, from, duty, news) - of_alternative(alternative, to, duty, news)

  if news.size > 0 {
    matches_are_duties(alternative, from, to, duty, news[..news.size - 1])
  }
}
