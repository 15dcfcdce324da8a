// The terms that a server's claims use to compare it with all of the news.
part of server

spec fn Server.stories_of(self, word: Word) -> [Frozen<Story>] {
  if @shelves.get(word) is some(shelf) { shelf.history.stories } else { [] }
}

// The word's history is what it was `before`, with the story added if `is_added`.
spec fn Server.has_gained(
  self,
  before: Server,
  word: Word,
  story: Frozen<Story>,
  is_added: Bool,
) -> Bool {
  earlier = before.stories_of(word)
  identical(@stories_of(word), if is_added { earlier + [story] } else { earlier })
}

// The history of each of the server's words is just that word's stories up to `heard_through`.
pub spec fn Server.has_heard(self, news: [Frozen<Story>]) -> Bool {
  every word: Word {
    if @is_home_of(word) {
      identical(@stories_of(word), stories_with(word, news, @heard_through))
    }
  }
}

// What the server holds belongs here, and the counts that it has collected or sent are true.
pub spec fn Server.is_sound(self, sent: [Message], news: [Frozen<Story>]) -> Bool {
  @id < @cluster.servers
    and @cluster.are_sound(sent, news)
    and (every question in @early_questions {
      @is_home_of(question.word) and question.asker < @cluster.servers
    })
    and (every word, _ in @shelves { @is_home_of(word) })
    and (every _, review in @reviews { review.is_sound(@cluster, news) })
}

spec fn Review.is_sound(self, cluster: Cluster, news: [Frozen<Story>]) -> Bool {
  every word, count in @counts {
    cluster.is_true_count(count, word, @filing.compared_through, news)
  }
}

// The message is the desk's next one, or is one that a server may send.
pub spec fn Server.can_receive(self, message: ToServer, news: [Frozen<Story>]) -> Bool {
  @cluster.is_in_turn(@id, @heard_through, message, news)
    or @cluster.is_sound_request(@id, message, news)
}
