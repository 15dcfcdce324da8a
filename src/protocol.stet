// What the news desk and the matching servers say to each other. Their rules assume that the
// messages from one node to another arrive in order, once each, but after any delay.
import fnv
import ./alternative { Alternative, AlternativeId }
import ./filing { Filing, Policy }
import ./news { Cancellation, Search, Story, StoryNumber, is_numbered, true_count }
import ./words { Word }

pub type ServerId = Size
pub type ServerCount = Int where 1 <= it <= 65_535

// Every node starts with the same one.
pub data Cluster { servers: ServerCount, policy: Policy }

// Returns the server that's responsible for `word`.
pub fn Cluster.home_of(self, word: Str) -> ServerId {
  claim result < @servers

  Int(fnv.hash_32(word)) % @servers
}

// No story after `after`, and up to `through`, has a word that server `id` is responsible for.
pub spec fn Cluster.is_quiet(
  self,
  id: Int,
  news: [Frozen<Story>],
  after: Int,
  through: Int,
) -> Bool {
  after <= through and every story in news {
    if after < story.number <= through {
      every word in story.words { @home_of(word) != id }
    }
  }
}

// Server `id` is responsible for a word that some alternative of the search requires.
pub spec fn Cluster.could_hold(self, id: Int, search: Search) -> Bool {
  any required in search.alternatives {
    any word in required { @home_of(word) == id }
  }
}

pub type Message = to_server(ServerId, ToServer) | to_desk(ToDesk)

pub fn Message.is_for(self, id: Int) -> Bool { self is :to_server(to, _) and to == id }

pub spec fn Message.carries(self, id: AlternativeId) -> Bool {
  (self is :to_server(_, :new_alternative(alternative)) and alternative.id() == id)
    or (self is :to_server(_, :handover(filing)) and filing.alternative.id() == id)
}

pub spec fn Message.cancels(self, id: Int, search: Text) -> Bool {
  self is :to_server(to, :cancellation(sent)) and to == id and sent.search.name == search
}

pub type ToServer =
  | story(Frozen<Story>)
  | new_alternative(Alternative)
  | cancellation(Cancellation)
  | latest_is(StoryNumber)  // The desk has sent this server its share of the stories up to here.
  | question(Question)
  | answer(Answer)
  | handover(Filing)

pub type ToDesk =
  | matched(search: Text, story: StoryNumber)
  | filed(AlternativeId, Word)  // where a new alternative was first filed
  | moved(Move)
  | what_is_latest(asker: ServerId)

// Asks for a word's recent count at a story, for the review of an alternative.
pub data Question { asker: ServerId, alternative: AlternativeId, word: Word, as_of: StoryNumber }
pub data Answer { alternative: AlternativeId, word: Word, as_of: StoryNumber, count: Size }

// The stories up to `after` were compared under `from`, and later ones are compared under `to`.
pub data Move { alternative: AlternativeId, after: StoryNumber, from: CountedWord, to: CountedWord }
pub data CountedWord { word: Word, count: Size }

// How far a server has heard once it has the message.
pub spec fn heard_after(message: ToServer, heard_before: Int) -> Int {
  match message {
    :story(story) => story.number
    :new_alternative(alternative) => alternative.search.saved_after
    :cancellation(cancellation) => cancellation.after
    :latest_is(number) => number
    :question(_) | :answer(_) | :handover(_) => heard_before
  }
}

// The desk may send this next, to a server that has heard up to `heard`. It skips none of that
// server's stories.
pub spec fn Cluster.is_in_turn(
  self,
  id: Int,
  heard: Int,
  message: ToServer,
  news: [Frozen<Story>],
) -> Bool {
  match message {
    :story(story) => is_numbered(news)
      and 1 <= story.number <= news.size
      and identical(story, news[story.number - 1])
      and @is_quiet(id, news, heard, story.number - 1)
    :new_alternative(alternative) => @is_quiet(id, news, heard, alternative.search.saved_after)
    :cancellation(cancellation) => @is_quiet(id, news, heard, cancellation.after)
    :latest_is(number) => @is_quiet(id, news, heard, number)
    :question(_) | :answer(_) | :handover(_) => false
  }
}

// The desk's `messages` take server `id` from story `heard` to story `latest`, each in its turn.
pub spec fn Cluster.is_share(
  self,
  id: Int,
  heard: Int,
  messages: [Message],
  latest: Int,
  news: [Frozen<Story>],
) -> Bool {
  first = messages.first() else return @is_quiet(id, news, heard, latest)
  if first is :to_server(to, request) and to == id {
    @is_in_turn(id, heard, request, news)
      and @is_share(id, heard_after(request, heard), messages[1..], latest, news)
  } else {
    @is_share(id, heard, messages[1..], latest, news)
  }
}

pub spec fn Cluster.is_true_count(
  self,
  count: Int,
  word: Word,
  as_of: Int,
  news: [Frozen<Story>],
) -> Bool {
  count == true_count(word, news, as_of, @policy.window)
}

// A server may send this message. It goes to the right place, and any count in it is true.
pub spec fn Cluster.is_sound(self, message: Message, news: [Frozen<Story>]) -> Bool {
  match message {
    :to_server(id, request) => @is_sound_request(id, request, news)
    :to_desk(:moved(move)) => @is_sound_move(move, news)
    :to_desk(:what_is_latest(asker)) => asker < @servers
    :to_desk(:matched(_, _) | :filed(_, _)) => true
  }
}

pub spec fn Cluster.is_sound_request(
  self,
  id: Int,
  request: ToServer,
  news: [Frozen<Story>],
) -> Bool {
  id < @servers and match request {
    :question(question) => id == @home_of(question.word) and question.asker < @servers
    :answer(answer) => @is_true_count(answer.count, answer.word, answer.as_of, news)
    :handover(filing) => id == @home_of(filing.word)
    :story(_) | :new_alternative(_) | :cancellation(_) | :latest_is(_) => false
  }
}

// The new word has the lower count, with both words counted at the story where the move happens.
pub spec fn Cluster.is_sound_move(self, move: Move, news: [Frozen<Story>]) -> Bool {
  @is_true_count(move.from.count, move.from.word, move.after, news)
    and @is_true_count(move.to.count, move.to.word, move.after, news)
    and move.to.count < move.from.count
}

pub spec fn Cluster.are_sound(self, messages: [Message], news: [Frozen<Story>]) -> Bool {
  every message in messages { @is_sound(message, news) }
}
