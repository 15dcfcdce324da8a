// The rules that each matching server follows. An alternative of a search moves in three steps:
//
// 1. Story N makes its word hot. Its server stops comparing it there, and asks the servers of all
//    its required words for their recent counts at N.
// 2. Each answers once it has all of its own stories up to N. So they agree on the story that's
//    counted, however far ahead or behind they are.
// 3. The alternative is handed to the rarest word's server, which may be the same one, and catches
//    up on that word's stories from N + 1.
//
// So an alternative is always in one place: on a shelf, under review, or in a handover.
//
// When a search is cancelled after story N, every server that could hold one of its alternatives
// hears of that before any later story, and remembers it. An alternative that's on the move then
// still deals with the stories up to N before it's dropped, so what it does never depends on which
// message came first.
//
// The claims here are about one message. newsroom.stet proves that their conditions always hold.
part server_specs, proofs/server

import ./alternative { AlternativeId, reports_between }
import ./cutoffs
import ./duties { Duty }
import ./filing { Filing }
import ./history { History }
import ./lemmas
import ./news { Cancellations, News, Story, StoryNumber, is_numbered, stories_with }
import ./protocol {
  Answer, Cluster, CountedWord, Message, Move, Question, ServerId, ToServer, heard_after,
}
import ./words { Word }

pub type Server {
  pub readonly id: ServerId,
  pub readonly cluster: Cluster,
  pub readonly heard_through: StoryNumber = 0,  // No story up to this one is still on its way here.
  shelves: Map<Word, Shelf> = Map(),
  reviews: Map<AlternativeId, Review> = Map(),
  pub readonly cancelled_after: Map<Text, StoryNumber> = Map(),  // by the search's name
  dropped: ProofOnly<List<Filing>>,
  early_questions: Heap<Question> = Heap(),  // These are about stories after `heard_through`.
  is_asking_desk: Bool = false,
  pub readonly comparisons: Int = 0,
}
  // An alternative sits on the shelf of the word that it's filed under.
  claim every word, shelf in @shelves {
    every filing in shelf.filings { filing.word == word }
  }

  // It has been compared with all of that word's stories that have come.
  claim every _, shelf in @shelves {
    every filing in shelf.filings {
      every story in shelf.history.stories { story.number <= filing.compared_through }
    }
  }

  // A review ends as soon as it has every count.
  claim every id, review in @reviews {
    review.filing.alternative.id() == id
      and any word in review.filing.alternative.required() { not review.counts.has(word) }
  }

  claim is_heap(@early_questions.items(), is_about_earlier_story)

type Shelf { history: History = History(), filings: List<Filing> = [] }
type Review { filing: Filing, reason: Reason, counts: Map<Word, Size> = Map() }
type Reason = new_alternative | hot_word

pub fn Server.new(id: ServerId, cluster: Cluster) -> Server {
  claim every news: News {
    if is_numbered(news) and id < cluster.servers {
      result.has_heard(news) and result.is_sound([], news)
    }
  }

  claim every news: News, duty: Duty { result.duties([], duty, news) == 0 }
  claim every news: News, cancellations: Cancellations { result.stops_at(cancellations, [], news) }

  Server { id, cluster, dropped: proof_only([]) }
}

fn Server.is_home_of(self, word: Str) -> Bool { @cluster.home_of(word) == @id }

// Adds what the server sends in response to `out`.
pub fn Server.handle(edit self, message: ToServer, edit out: List<Message>) {
  claim @heard_through == heard_after(message, old @heard_through) and @asks_if_behind()
  claim never uses Filing.refile except [Review.finish]  // So only a review moves a filing.

  // It takes on the message's duties, and keeps each or passes it on, once.
  claim every news: News, duty: Duty {
    if is_numbered(news)
        and (old self).has_heard(news)
        and (old self).can_receive(message, news)
        and (old self).expects(message, old out, news) {
      @duties(out, duty, news)
        == (old self).duties(old out, duty, news) + duties.of_request(@id, message, duty, news)
    }
  }

  // Its histories stay complete, and each count that it sends is true.
  claim every news: News {
    if (old self).has_heard(news)
        and (old self).is_sound(old out, news)
        and (old self).can_receive(message, news) {
      @has_heard(news) and @is_sound(out, news)
    }
  }

  // It remembers each cancellation, and if those come in time, it goes past none of them.
  claim every name: Text {
    @cancelled_after.has(name)
      == ((old @cancelled_after).has(name)
        or (message is :cancellation(sent) and sent.search.name == name))
  }

  claim every news: News, cancellations: Cancellations {
    if is_numbered(news)
        and (old self).has_heard(news)
        and (old self).can_receive(message, news)
        and (old self).is_ready_for(@heard_through, cancellations)
        and (old self).stops_at(cancellations, old out, news)
        and cutoffs.allow_request(cancellations, message) {
      @stops_at(cancellations, out, news)
    }
  }

  match message {
    :story(story) => @add_story(story, edit out)
    :new_alternative(alternative) => {
      @skip_to(alternative.search.saved_after)
      proof review_holds_alternative(old self, out, alternative.id())
      @start_review(Filing(alternative), :new_alternative, edit out)
    }
    :cancellation(cancellation) => {
      @skip_to(cancellation.after)

      // This ends all of its alternatives at once. Each is dropped when its shelf is next used,
      // since looking for them now would take a pass over the shelves for every cancellation.
      @cancelled_after[cancellation.search.name] = cancellation.after
    }
    :latest_is(number) => {
      @skip_to(number)
      @is_asking_desk = false
    }
    :question(question) => @early_questions.push(question, is_about_earlier_story)
    :answer(answer) => @add_answer(answer, edit out)
    :handover(filing) => {
      proof review_holds_alternative(self, out, filing.alternative.id())
      @advance_filing(filing, edit out)
    }
  }

  @answer_questions(edit out)
}

// The desk has said that no more stories are coming here, up to story `number`.
fn Server.skip_to(edit self, number: StoryNumber) {
  claim @heard_through == number
  claim every news: News {
    if (old self).has_heard(news) and @cluster.is_quiet(@id, news, old @heard_through, number) {
      @has_heard(news)
    }
  } by {
    lemmas.quiet_server(@cluster, @id, news, old @heard_through, number)
  }

  @heard_through = number
}

fn Server.add_story(edit self, story: Frozen<Story>, edit out: List<Message>) {
  claim @heard_through == story.number
  claim @keeps_duties(out, story, old self, old out)
  claim @keeps_to_cancellations(out, story, old self, old out)
  claim every news: News {
    if (old self).is_sound(old out, news) { @is_sound(out, news) }
  }

  claim every news: News {
    if (old self).is_next(story, news) { @has_heard(news) }
  }

  proof lemmas.next_story(@cluster, @id, @heard_through, story)
  @heard_through = story.number
  for word in story.words {
    invariant @keeps_duties(out, story, old self, old out)
    invariant @keeps_to_cancellations(out, story, old self, old out)
    invariant every other: Word {
      @has_gained(
        old self,
        other,
        story,
        @is_home_of(other) and story.words.has(other) and not _rest.has(other),
      )
    }

    if @is_home_of(word) { @add_story_under(word, story, edit out) }
  }
}

// Keeps a story under one of its words, and compares it with the alternatives that are filed there.
fn Server.add_story_under(edit self, word: Word, story: Frozen<Story>, edit out: List<Message>) {
  claim every news: News, duty: Duty {
    if is_numbered(news)
        and @has_full_history(word, news)
        and (old self).holds_none_twice(old out, news) {
      @duties(out, duty, news) == (old self).duties(old out, duty, news)
    }
  }

  claim every news: News {
    if (old self).is_sound(old out, news) and @is_home_of(word) { @is_sound(out, news) }
  }

  claim every other: Word { @has_gained(old self, other, story, other == word) }
  claim every news: News, cancellations: Cancellations {
    if @is_current(word, cancellations, news)
        and (old self).stops_at(cancellations, old out, news) {
      @stops_at(cancellations, out, news)
    }
  }

  edit shelf = @shelves.get_or_insert(word, Shelf {})
  shelf.history.add(story)
  filings = replace(edit shelf.filings, [])
  spec waiting = filings
  for at, filing in take filings {
    invariant every news: News, duty: Duty {
      if is_numbered(news)
          and @has_full_history(word, news)
          and (old self).holds_none_twice(old out, news) {
        @duties(out, duty, news) + filings_duties(waiting[at..], duty, news)
          == (old self).duties(old out, duty, news)
      }
    }

    invariant every other: Word { @has_gained(old self, other, story, other == word) }
    invariant every news: News, cancellations: Cancellations {
      if @is_current(word, cancellations, news)
          and (old self).stops_at(cancellations, old out, news) {
        @stops_at(cancellations, out, news)
      }
    }

    // This is the alternative's only copy, so a review of it won't replace another.
    proof review_would_be_second_copy(self, out, waiting[at..])
    @advance_filing(filing, edit out)
  }
}

// Compares a filing with the stories that it hasn't seen, up to any cancellation, and reports its
// matches. It then goes to one place: under review, on the shelf, or among the dropped.
fn Server.advance_filing(edit self, take filing: Filing, edit out: List<Message>) {
  claim every news: News, duty: Duty {
    if is_numbered(news)
        and (old self).has_full_history((old filing).word, news)
        and not (old @reviews).has((old filing).alternative.id()) {
      @duties(out, duty, news)
        == (old self).duties(old out, duty, news) + duties.of_filing(old filing, duty, news)
    }
  }

  claim every word: Word { identical(@stories_of(word), (old self).stories_of(word)) }
  claim every news: News {
    if (old self).is_sound(old out, news) and @is_home_of((old filing).word) {
      @is_sound(out, news)
    }
  }

  claim every news: News, cancellations: Cancellations {
    if (old self).is_current((old filing).word, cancellations, news)
        and (old self).stops_at(cancellations, old out, news)
        and cutoffs.allow_filing(cancellations, old filing) {
      @stops_at(cancellations, out, news)
    }
  }

  cancelled_after = @cancellation_of(filing.alternative.search.name)
  edit shelf = @shelves.get_or_insert_by(filing.word, () => Shelf {})
  progress = filing.catch_up(shelf.history, @cluster.policy, cancelled_after else Int.max_value())
  proof sheds_just_its_matches(old self, old filing, filing)
  proof stops_at_its_cancellation(old self, old filing, filing, progress.needs_review)
  @comparisons += progress.comparisons
  report_matches(filing.alternative.search.name, progress.matches, edit out)
  if progress.needs_review {
    @start_review(filing, :hot_word, edit out)
  } else if cancelled_after is none {
    shelf.filings.push(filing)
  } else {
    @dropped = proof_only(@dropped + [filing])
  }
}

// Returns the story that the search was cancelled after, if this server has heard that it was.
fn Server.cancellation_of(self, search: Text) -> StoryNumber? {
  // This runs for each comparison, so skip the hash.
  if @cancelled_after.is_empty() { return none }
  @cancelled_after.get(search)
}

fn report_matches(search: Text, matches: [StoryNumber], edit out: List<Message>) {
  claim every news: News, cluster: Cluster {
    if cluster.are_sound(old out, news) { cluster.are_sound(out, news) }
  }

  claim every news: News, duty: Duty {
    duties.of_messages(out, duty, news)
      == duties.of_messages(old out, duty, news) + duties.of_matches(search, matches, duty)
  }

  claim every cancellations: Cancellations {
    if cutoffs.allow_messages(cancellations, old out)
        and every story in matches { cutoffs.allow_story(cancellations, search, story) } {
      cutoffs.allow_messages(cancellations, out)
    }
  }

  for story in matches { out.push(:to_desk(:matched(search, story))) }
}

fn Server.start_review(edit self, take filing: Filing, reason: Reason, edit out: List<Message>) {
  claim every news: News, duty: Duty {
    if not (old @reviews).has((old filing).alternative.id()) {
      @duties(out, duty, news)
        == (old self).duties(old out, duty, news)
          + duties.of_filing(old filing, duty, news)
          + Int(reason == :new_alternative and duty == :announce((old filing).alternative.id()))
    }
  }

  claim every news: News {
    if (old self).is_sound(old out, news) { @is_sound(out, news) }
  }

  claim every news: News, cancellations: Cancellations {
    if (old self).stops_at(cancellations, old out, news)
        and cutoffs.allow_filing(cancellations, old filing) {
      @stops_at(cancellations, out, news)
    }
  }

  alternative = filing.alternative.id()
  for at, word in filing.alternative.required() {
    invariant every news: News, duty: Duty {
      duties.of_messages(out, duty, news)
        == duties.of_messages(old out, duty, news) + Int(
          duty is :answer(asked)
            and asked.asker == @id
            and asked.alternative == alternative
            and asked.as_of == filing.compared_through
            and filing.alternative.required()[..at].has(asked.word)
        )
    }

    question = Question { asker: @id, alternative, word, as_of: filing.compared_through }
    out.push(:to_server(@cluster.home_of(word), :question(question)))
  }

  @reviews[alternative] = Review { filing, reason }
}

fn Server.answer_questions(edit self, edit out: List<Message>) {
  // No question is left waiting that could be answered.
  claim every question in @early_questions.items() { question.as_of > @heard_through }
  claim every news: News, duty: Duty {
    @duties(out, duty, news) == (old self).duties(old out, duty, news)
  }

  claim every news: News {
    if (old self).has_heard(news) and (old self).is_sound(old out, news) { @is_sound(out, news) }
  }

  claim every news: News, cancellations: Cancellations {
    if (old self).stops_at(cancellations, old out, news) { @stops_at(cancellations, out, news) }
  }

  while @early_questions.peek() is some(first) and first.as_of <= @heard_through {
    question = @early_questions.pop(is_about_earlier_story) else panic("there is a first one")
    count = @recent_count(question.word, question.as_of)
    answer = Answer {
      alternative: question.alternative,
      word: question.word,
      as_of: question.as_of,
      count,
    }

    out.push(:to_server(question.asker, :answer(answer)))
  }

  // A story that has none of this server's words never comes, so only the desk can end the wait.
  if not @early_questions.is_empty() and not @is_asking_desk {
    @is_asking_desk = true
    out.push(:to_desk(:what_is_latest(@id)))
  }
}

fn is_about_earlier_story(a: Question, b: Question) -> Bool { a.as_of < b.as_of }

fn Server.recent_count(self, word: Word, as_of: StoryNumber) -> Size {
  proved require as_of <= @heard_through  // A count is never given while it could still grow.
  claim every news: News {
    if @has_heard(news) and @is_home_of(word) { @cluster.is_true_count(result, word, as_of, news) }
  } by {
    lemmas.own_stories_are_enough(word, news, @heard_through, as_of, @cluster.policy.window)
  }

  shelf = @shelves.get(word) else return 0
  shelf.history.recent_count(as_of, @cluster.policy.window)
}

fn Server.add_answer(edit self, answer: Answer, edit out: List<Message>) {
  claim every news: News, duty: Duty {
    if (old self).awaits(answer) {
      @duties(out, duty, news)
        == (old self).duties(old out, duty, news)
          + duties.of_request(@id, :answer(answer), duty, news)
    }
  }

  claim every news: News {
    if (old self).is_sound(old out, news)
        and @cluster.is_sound_request(@id, :answer(answer), news) {
      @is_sound(out, news)
    }
  }

  claim every news: News, cancellations: Cancellations {
    if (old self).stops_at(cancellations, old out, news) { @stops_at(cancellations, out, news) }
  }

  var review =
    @reviews.swap_remove(answer.alternative) else panic("an answer is for an open review")
  if answer.as_of != review.filing.compared_through {
    panic("an answer is about the review's story")
  }

  review.counts[answer.word] = answer.count
  if review.filing.alternative.required().all(word => review.counts.has(word)) {
    out.append(review.finish(@cluster))
  } else {
    @reviews[answer.alternative] = review
  }
}

// Returns any report for the desk, and then the handover.
fn Review.finish(take self, cluster: Cluster) -> List<Message> {
  proved require every word in @filing.alternative.required() { @counts.has(word) }
  claim every message in result {
    if message is :to_desk(:moved(move)) { move.to.count < move.from.count }
  }

  // The alternative goes to one server, that of its word, which takes over where this one stopped.
  claim result.count(message => message is :to_server(_, _)) == 1
  claim result.last() is some(:to_server(id, :handover(handed)))
    and id == cluster.home_of(handed.word)
    and identical(handed.alternative, old @filing.alternative)
    and handed.compared_through == old @filing.compared_through

  // The desk is told just where the alternative went, and no move goes unreported.
  claim result.last() is some(:to_server(_, :handover(handed)))
    and if old @reason == :new_alternative {
      result is [:to_desk(:filed(id, word)), _]
        and id == handed.alternative.id()
        and word == handed.word
    } else if handed.word == old @filing.word {
      result.size == 1
    } else {
      result is [:to_desk(:moved(move)), _]
        and (move.alternative, move.after) == (handed.alternative.id(), handed.compared_through)
        and (move.from.word, move.to.word) == (old @filing.word, handed.word)
    }

  from = @counted_word()
  @filing.refile(@counts)
  to = @counted_word()
  alternative = @filing.alternative.id()
  var messages = List<Message>()
  match @reason {
    :new_alternative => messages.push(:to_desk(:filed(alternative, to.word)))
    :hot_word => if to.word != from.word {
      messages.push(:to_desk(:moved(Move {
        alternative,
        after: @filing.compared_through,
        from,
        to,
      })))
    }
  }

  messages.push(:to_server(cluster.home_of(to.word), :handover(@filing)))
  messages
}

fn Review.counted_word(self) -> CountedWord {
  CountedWord { word: @filing.word, count: @counts[@filing.word] }
}
