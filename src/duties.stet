// A way to account for the work that's left, so that claims can say that none is lost or done
// twice. Each duty is with one message or one node at a time, and handling a message only passes it
// on.
import ./filing { Filing }
import ./lemmas
import ./news {
  Item, Search, Story, StoryNumber, is_match, is_numbered, matches_between, stories_with,
}
import ./protocol { Message, Question, ServerId, ToDesk, ToServer }

pub type Duty =
  | hold(search: Text)                      // Keep this search.
  | announce(search: Text)                  // Tell the desk where it was first filed.
  | tell(search: Text, story: StoryNumber)  // Tell the desk of this match.
  // A server that waits for one of these replies counts as -1, so that they add up to 0.
  | answer(Question)
  | send_latest(asker: ServerId)

pub spec fn Duty.is_reply_to(self, id: Int) -> Bool {
  (self is :answer(question) and question.asker == id)
    or (self is :send_latest(asker) and asker == id)
}

// Each function below says how many times something has the duty.

// Whoever has a search has to tell of each match after the stories that it has been compared with.
pub spec fn of_search(
  search: Search,
  compared_through: Int,
  duty: Duty,
  news: [Frozen<Story>],
) -> Int {
  claim 0 <= result <= 1

  match duty {
    :hold(name) => Int(name == search.name)
    :tell(name, number) => Int(
      name == search.name
        and number > compared_through
        and 1 <= number <= news.size
        and is_match(search, news[number - 1])
    )
    :announce(_) | :answer(_) | :send_latest(_) => 0
  }
}

pub spec fn of_filing(filing: Filing, duty: Duty, news: [Frozen<Story>]) -> Int {
  of_search(filing.search, filing.compared_through, duty, news)
}

pub spec fn of_new_search(search: Search, duty: Duty, news: [Frozen<Story>]) -> Int {
  of_search(search, search.saved_after, duty, news) + Int(duty == :announce(search.name))
}

pub spec fn of_item(item: Item, duty: Duty, news: [Frozen<Story>]) -> Int {
  if item is :search(search) { of_new_search(search, duty, news) } else { 0 }
}

// The message is on its way to server `id`.
pub spec fn of_request(id: Int, message: ToServer, duty: Duty, news: [Frozen<Story>]) -> Int {
  match message {
    :story(_) => 0
    :new_search(search) => of_new_search(search, duty, news)
    :latest_is(_) => Int(duty is :send_latest(asker) and asker == id)
    :question(question) => Int(duty == :answer(question))
    :answer(answer) => Int(
      duty is :answer(question)
        and question.asker == id
        and question.search == answer.search
        and question.word == answer.word
        and question.as_of == answer.as_of
    )
    :handover(filing) => of_filing(filing, duty, news)
  }
}

pub spec fn of_report(message: ToDesk, duty: Duty) -> Int {
  match message {
    :matched(search, story) => Int(duty == :tell(search, story))
    :filed(search, _) => Int(duty == :announce(search))
    :moved(_) => 0
    :what_is_latest(asker) => Int(duty == :send_latest(asker))
  }
}

pub spec fn of_message(message: Message, duty: Duty, news: [Frozen<Story>]) -> Int {
  claim result >= 0

  match message {
    :to_server(id, request) => of_request(id, request, duty, news)
    :to_desk(report) => of_report(report, duty)
  }
}

pub spec fn of_messages(messages: [Message], duty: Duty, news: [Frozen<Story>]) -> Int {
  claim result >= 0

  messages.sum(message => of_message(message, duty, news))
}

pub spec fn of_matches(search: Text, matches: [StoryNumber], duty: Duty) -> Int {
  matches.count(story => duty == :tell(search, story))
}

// The duties that a filing sheds as it catches up are just the matches that it finds.
pub proof fn catching_up(
  before: Filing,
  after: Filing,
  heard_through: Int,
  duty: Duty,
  news: [Frozen<Story>],
) {
  spec history = stories_with(before.word, news, heard_through)
  spec (from, to) = (before.compared_through, after.compared_through)

  require is_numbered(news), identical(before.search, after.search), from <= to
  require from == to or any story in history { story.number == to }

  claim of_filing(before, duty, news)
    == of_filing(after, duty, news)
      + of_matches(before.search.name, matches_between(before.search, history, from, to), duty)

  if from < to {
    lemmas.one_word_is_enough(before.search, before.word, news, heard_through, from, to)
    matches_are_duties(before.search, from, to, duty, news)
  }
}

proof fn matches_are_duties(search: Search, from: Int, to: Int, duty: Duty, news: [Frozen<Story>]) {
  require is_numbered(news), from <= to
  claim of_matches(search.name, matches_between(search, news, from, to), duty)
    == of_search(search, from, duty, news) - of_search(search, to, duty, news)

  if news.size > 0 {
    matches_are_duties(search, from, to, duty, news[..news.size - 1])
  }
}
