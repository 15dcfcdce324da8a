// The rules that the news desk follows. It sends out the feed, and collects what the servers
// report. It doesn't decide where a search is filed, or use that to route a story.
import ./news { Item, StoryNumber }
import ./protocol { Cluster, Message, Move, ServerId, ToDesk }
import ./words { Word }

pub type Desk {
  cluster: Cluster,
  latest: StoryNumber = 0,
  pub readonly items_published: Int = 0,
  // Reports are kept as they arrive, by the search's name. A repeated match isn't filtered out,
  // since that would hide a fault in the servers.
  pub readonly matches: Map<Text, List<StoryNumber>> = Map(),
  pub readonly first_words: Map<Text, Word> = Map(),
  pub readonly moves: List<Move> = [],
}

pub fn Desk.new(cluster: Cluster) -> Desk { Desk { cluster } }

// Returns the messages that send out the feed's next item.
pub fn Desk.publish(edit self, item: Item) -> List<Message> {
  @items_published += 1
  match item {
    :story(story) => {
      @latest = story.number
      servers_for(story.words, @cluster).map(id => :to_server(id, :story(story)))
    }
    :search(search) => [:to_server(@cluster.home_of(search.required[0]), :new_search(search))]
  }
}

// A story visits the servers for its words, once each, and no others.
fn servers_for(words: Set<Word>, cluster: Cluster) -> Set<ServerId> {
  claim every word in words { result.has(cluster.home_of(word)) }
  claim every id in result {
    any word in words { cluster.home_of(word) == id }
  }

  var ids = Set<ServerId>()
  for word in words { ids.add(cluster.home_of(word)) }
  ids
}

// The stories that the desk has been told of for a search, in the order that they arrived.
pub spec fn Desk.matches_of(self, search: Text) -> [StoryNumber] {
  if @matches.get(search) is some(found) { found } else { [] }
}

// Adds what the desk sends in response to `out`.
pub fn Desk.handle(edit self, message: ToDesk, edit out: List<Message>) {
  // Each match and move that's reported is kept, even a repeat, and no other.
  claim every name: Text {
    if message is :matched(search, story) and search == name {
      @matches_of(name) == (old self).matches_of(name) + [story]
    } else {
      @matches_of(name) == (old self).matches_of(name)
    }
  }

  claim @moves == if message is :moved(move) { old @moves + [move] } else { old @moves }

  match message {
    :matched(search, story) => @matches.get_or_insert(search, []).push(story)
    :filed(search, word) => @first_words[search] = word
    :moved(move) => @moves.push(move)
    :what_is_latest(asker) => out.push(:to_server(asker, :latest_is(@latest)))
  }
}
