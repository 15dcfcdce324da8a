// Small generated feeds, and a plain model of what should come of one. The model follows one search
// at a time, with no messages, and takes nothing from the program but which server has each word.
import random
import ./feed { Feed }
import ./filing { Policy }
import ./outcome { Outcome, SearchOutcome }
import ./protocol { Cluster, CountedWord, Move }

// With so few words, searches often match, and words often get hot.
pub table Topic | word: Str {
  port          | "port"
  strike        | "strike"
  rain          | "مطر"
  wind          | "رياح"
}

pub type Line = story(Topic, Topic?, Topic?) | search(Topic, Topic?, Topic?, excluded: Topic?)
pub type Few = Int where 1 <= it <= 5
pub data World { lines: List<Line>, servers: Few, window: Few, hot: Few }

data Saved { name: Text, required: List<Text>, excluded: List<Text>, saved_after: Size }

fn words_of(topics: [Topic?]) -> List<Text> {
  var words = List<Text>()
  for topic in topics {
    if topic is some(named) { words.push_unique(named.word) }
  }

  words
}

// Returns the stories' words, the searches, and the text of the feed.
fn World.contents(self) -> (List<List<Text>>, List<Saved>, Text) {
  var stories = List<List<Text>>(), searches = List<Saved>(), text = ""
  for line in @lines {
    match line {
      :story(a, b, c) => {
        words = words_of([a, b, c])
        text.add("story: {words.join(" ")}\n")
        stories.push(words)
      }
      :search(a, b, c, unwanted) => {
        name = "reader{searches.size}"
        required = words_of([a, b, c])
        excluded = words_of([unwanted]).filter(word => not required.has(word))
        text.add("search {name}: {(required + excluded.map(word => "-{word}")).join(" ")}\n")
        searches.push(Saved { name, required, excluded, saved_after: stories.size })
      }
    }
  }

  (stories, searches, text)
}

pub fn World.feed(self) -> Feed { feed.parse(@contents().2) }

pub fn World.cluster(self) -> Cluster {
  Cluster { servers: @servers, policy: Policy { window: 2 * @window, hot: @hot } }
}

pub fn World.expected(self) -> Outcome {
  (stories, searches, _) = @contents()
  cluster = @cluster()
  window = cluster.policy.window
  var expected = Outcome { searches: Map(), moves: [], comparisons: List.filled(@servers, 0) }
  for search in searches {
    first = rarest(search, stories[..search.saved_after].last_items(window))
    var filed = copy first, reviewed_at = search.saved_after, matches = List<Size>()
    for number in search.saved_after + 1..=stories.size {
      story = stories[number - 1]
      if search.required.all(w => story.has(w)) and not search.excluded.any(w => story.has(w)) {
        matches.push(number)
      }

      if not story.has(filed.word) { continue }
      expected.comparisons[cluster.home_of(filed.word)] += 1
      recent = stories[..number].last_items(window)
      now = counted(filed.word, recent)
      if now.count < @hot { continue }
      if now.count < 2 * filed.count and number < reviewed_at + window { continue }
      best = rarest(search, recent)
      if best.count < now.count {
        expected.moves.push(Move { search: search.name, after: number, from: now, to: best })
      }

      filed = if best.count < now.count { best } else { now }
      reviewed_at = number
    }

    expected.searches[search.name] = SearchOutcome { first_word: first.word, matches }
  }

  expected.moves.sort_by(move => (move.after, move.search[..]))
  expected
}

fn counted(word: Str, recent: [List<Text>]) -> CountedWord {
  CountedWord { word, count: recent.count(story => story.has(word)) }
}

fn rarest(search: Saved, recent: [List<Text>]) -> CountedWord {
  search.required.map(word => counted(word, recent)).sorted_by(each_word => each_word.count)[0]
}

// Generated lists are short, so this makes a long feed, in which the main topic keeps changing.
pub fn busy_world(seed: Int) -> World {
  var rng = random.new(seed), lines = List<Line>(), breaking = Topic.port
  for _ in 0..150 {
    if rng.below(12) == 0 { breaking = any_topic(edit rng) }
    (a, b, c) = (any_topic(edit rng), maybe_topic(edit rng), maybe_topic(edit rng))
    lines.push(
      if rng.below(8) == 0 { :search(a, any_topic(edit rng), b, c) } else { :story(breaking, b, c) }
    )
  }

  World { lines, servers: 2 + rng.below(4), window: 2 + rng.below(4), hot: 1 + rng.below(3) }
}

fn any_topic(edit rng: random.Rng) -> Topic { Topic.all[rng.below(Topic.all.size)] }

fn maybe_topic(edit rng: random.Rng) -> Topic? {
  if rng.below(2) == 0 { any_topic(edit rng) } else { none }
}
