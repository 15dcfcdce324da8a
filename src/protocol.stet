// What the news desk and the matching servers say to each other. Their rules assume that the
// messages from one node to another arrive in order, once each, but after any delay.
import fnv
import ./filing { Filing, Policy }
import ./news { Search, Story, StoryNumber }
import ./words { Word }

pub type ServerId = Size
pub type ServerCount = Int where 1 <= it <= 65_535

// Every node starts with the same one.
pub data Cluster { servers: ServerCount, policy: Policy }

// Returns the server that's responsible for `word`.
pub fn Cluster.home_of(self, word: Str) -> ServerId {
  claim result < @servers

  Int(fnv.hash_32(word)) % @servers
}

pub type Message = to_server(ServerId, ToServer) | to_desk(ToDesk)

pub type ToServer =
  | story(Frozen<Story>)
  | new_search(Frozen<Search>)
  | latest_is(StoryNumber)  // The desk has sent this server its share of the stories up to here.
  | question(Question)
  | answer(Answer)
  | handover(Filing)

pub type ToDesk =
  | matched(search: Text, story: StoryNumber)
  | filed(search: Text, word: Word)  // where a new search was first filed
  | moved(Move)
  | what_is_latest(asker: ServerId)

// Asks for a word's recent count at a story, for the review of a search.
pub data Question { asker: ServerId, search: Text, word: Word, as_of: StoryNumber }
pub data Answer { search: Text, word: Word, count: Size }

// The stories up to `after` were compared under `from`, and later ones are compared under `to`.
pub data Move { search: Text, after: StoryNumber, from: CountedWord, to: CountedWord }
pub data CountedWord { word: Word, count: Size }
