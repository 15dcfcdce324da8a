// The rules that the news desk follows. It sends out the feed, and collects what the servers
// report. It doesn't decide where a search is filed, or use that to route a story.
part proofs/desk

import ./alternative { Alternative, AlternativeId }
import ./cutoffs
import ./duties { Duty }
import ./news { Cancellation, Cancellations, Item, News, Search, Story, StoryNumber, is_numbered }
import ./protocol { Cluster, Message, Move, ServerId, ToDesk }
import ./words { Word }

pub type Desk {
  pub readonly cluster: Cluster,
  pub readonly latest: StoryNumber = 0,
  pub readonly items_published: Size = 0,
  // Reports are kept as they arrive, by the search's name. A repeated match isn't filtered out,
  // since that would hide a fault in the servers.
  pub readonly matches: Map<Text, List<StoryNumber>> = Map(),
  pub readonly first_words: Map<AlternativeId, Word> = Map(),
  pub readonly moves: List<Move> = [],
}

pub fn Desk.new(cluster: Cluster) -> Desk { Desk { cluster } }

// The item is the story after the latest one, or a search that was saved or cancelled since that.
pub spec fn Desk.is_next(self, item: Item, news: [Frozen<Story>]) -> Bool {
  is_numbered(news) and match item {
    :story(story) => @latest < news.size and identical(story, news[@latest])
    :search(search) => search.saved_after == @latest
    :cancellation(cancellation) => cancellation.after == @latest
  }
}

// Returns the messages that send out the feed's next item.
pub fn Desk.publish(edit self, item: Item) -> List<Message> {
  claim every message in result { message is :to_server(id, _) and id < @cluster.servers }

  // No server misses a story that has one of its words, and each alternative goes to just one.
  claim every news: News, id: ServerId {
    if (old self).is_next(item, news) { @cluster.is_share(id, old @latest, result, @latest, news) }
  }

  claim every news: News, duty: Duty {
    duties.of_messages(result, duty, news) == duties.of_item(item, duty, news)
  }

  // A cancellation goes to every server that could hold its search.
  claim if item is :cancellation(cancellation) {
    every id: ServerId {
      if @cluster.could_hold(id, cancellation.search) {
        any message in result { message.cancels(id, cancellation.search.name) }
      }
    }
  }

  claim every cancellations: Cancellations {
    if cutoffs.allow_item(cancellations, item) { cutoffs.allow_messages(cancellations, result) }
  }

  @items_published += 1
  match item {
    :story(story) => {
      @latest = story.number
      messages = servers_for(story.words, @cluster).map(id => Message.to_server(id, :story(story)))
      prove every news: News, id: ServerId {
        if (old self).is_next(item, news) {
          @cluster.is_share(id, old @latest, messages, @latest, news)
        }
      } by {
        story_is_shared(@cluster, id, story, messages, news)
      }

      messages
    }
    :search(search) => {
      messages = send_alternatives(search, @cluster)
      prove every news: News, id: ServerId {
        @cluster.is_share(id, search.saved_after, messages, search.saved_after, news)
      } by {
        no_story_is_due(@cluster, id, search.saved_after, messages, news)
      }

      messages
    }
    :cancellation(cancellation) => {
      messages = send_cancellation(cancellation, @cluster)
      prove every news: News, id: ServerId {
        @cluster.is_share(id, cancellation.after, messages, cancellation.after, news)
      } by {
        no_story_is_due(@cluster, id, cancellation.after, messages, news)
      }

      messages
    }
  }
}

// The desk doesn't know where the alternatives are by now, so it tells each server where one could
// be, or could yet move to.
fn send_cancellation(cancellation: Cancellation, cluster: Cluster) -> List<Message> {
  claim every message in result {
    message is :to_server(id, :cancellation(sent))
      and id < cluster.servers
      and identical(sent, cancellation)
  }

  claim every id: ServerId {
    if cluster.could_hold(id, cancellation.search) {
      any message in result { message.cancels(id, cancellation.search.name) }
    }
  }

  required = Set.of(cancellation.search.alternatives.flat_map(words => words))
  prove every words in cancellation.search.alternatives {
    every word in words { required.has(word) }
  }

  servers_for(required, cluster).map(id => Message.to_server(id, :cancellation(cancellation)))
}

fn send_alternatives(search: Frozen<Search>, cluster: Cluster) -> List<Message> {
  claim every message in result {
    message is :to_server(id, :new_alternative(sent))
      and id < cluster.servers
      and identical(sent.search, search)
  }

  // Between them, the alternatives have to tell of each match just once.
  claim every news: News, duty: Duty {
    duties.of_messages(result, duty, news) == duties.of_new_search(search, duty, news)
  }

  var messages = List<Message>()
  for index, required in search.alternatives {
    invariant every news: News, duty: Duty {
      duties.of_messages(messages, duty, news) == duties.of_alternatives(search, index, duty, news)
    }

    alternative = Alternative { search, index }
    proof duties.one_more_alternative(alternative)  // It tells of no story that those before do.
    messages.push(:to_server(cluster.home_of(required[0]), :new_alternative(alternative)))
  }

  messages
}

// A story or a cancellation visits the servers for its words, once each, and no others.
fn servers_for(words: Set<Word>, cluster: Cluster) -> Set<ServerId> {
  claim every word in words { result.has(cluster.home_of(word)) }
  claim every id in result {
    any word in words { cluster.home_of(word) == id }
  }

  var ids = Set<ServerId>()
  for word in words { ids.add(cluster.home_of(word)) }
  ids
}

// The stories that the desk has been told of for a search, in the order that they arrived.
pub spec fn Desk.matches_of(self, search: Text) -> [StoryNumber] {
  if @matches.get(search) is some(found) { found } else { [] }
}

// How many times the duty has been done.
pub spec fn Desk.duties_done(self, duty: Duty) -> Int {
  match duty {
    :tell(search, story) => @matches_of(search).count_of(story)
    :announce(id) => Int(@first_words.has(id))
    :hold(_) | :answer(_) | :send_latest(_) => 0
  }
}

// Adds what the desk sends in response to `out`.
pub fn Desk.handle(edit self, message: ToDesk, edit out: List<Message>) {
  // Each match and move that's reported is kept, even a repeat, and no other.
  claim every name: Text {
    if message is :matched(search, story) and search == name {
      @matches_of(name) == (old self).matches_of(name) + [story]
    } else {
      @matches_of(name) == (old self).matches_of(name)
    }
  }

  claim @moves == if message is :moved(move) { old @moves + [move] } else { old @moves }
  claim identical(
    out,
    if message is :what_is_latest(asker) {
      old out + [:to_server(asker, :latest_is(@latest))]
    } else {
      old out
    },
  )
  claim every news: News, duty: Duty {
    if not (message is :filed(id, _) and (old @first_words).has(id)) {
      @duties_done(duty) + duties.of_messages(out, duty, news)
        == (old self).duties_done(duty)
          + duties.of_messages(old out, duty, news)
          + duties.of_report(message, duty)
    }
  }

  match message {
    :matched(search, story) => @matches.get_or_insert(search, []).push(story)
    :filed(id, word) => @first_words[id] = word
    :moved(move) => @moves.push(move)
    :what_is_latest(asker) => out.push(:to_server(asker, :latest_is(@latest)))
  }
}
