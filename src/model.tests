// Small generated feeds, and a plain model of what should come of one. The model follows one search
// at a time, with no messages, and takes nothing from the program but which server has each word.
import random
import ./alternative { AlternativeId }
import ./feed { Feed }
import ./filing { Policy }
import ./outcome { Outcome }
import ./protocol { Cluster, CountedWord, Move }

// With so few words, searches often match, and words often get hot.
pub table Topic | word: Str {
  port          | "port"
  strike        | "strike"
  rain          | "مطر"
  heat          | "حر"  // This has only two letters.
}

pub table Conjunction | letter: Str {
  wa                  | "و"
  fa                  | "ف"
}

pub table Preposition | letter: Str {
  bi                  | "ب"
  ka                  | "ك"
  li                  | "ل"
}

// A search's word, and a story's. The model knows which prefixes it put on, so it never has to take
// any off.
pub data Term { topic: Topic, has_article: Bool }
pub data Mention { conjunction: Conjunction?, preposition: Preposition?, term: Term }

pub type Line = story(Mention, Mention?, Mention?) | search(Term, Term?, Term?, excluded: Term?)
pub type Few = Int where 1 <= it <= 5
pub data World { lines: List<Line>, servers: Few, window: Few, hot: Few }

data Saved { name: Text, required: List<Text>, excluded: List<Text>, saved_after: Size }

fn Term.word(self) -> Text {
  if @has_article { "ال" + @topic.word } else { @topic.word }
}

fn Mention.written(self) -> Text {
  conjunction = @conjunction?.letter else ""
  if @preposition == :li and @term.has_article { return conjunction + "لل" + @term.topic.word }
  conjunction + (@preposition?.letter else "") + @term.word()
}

// Of the words that a search here can name, those that a story has if it has this.
fn Mention.words(self) -> List<Text> {
  if @term.has_article { return [@term.word(), @term.topic.word] }
  is_bare = @conjunction is none and @preposition is none
  if is_bare or @term.topic != :heat { [@term.word()] } else { [] }
}

fn Term.alone(self) -> Mention { Mention { conjunction: none, preposition: none, term: self } }

fn present<T: Copy>(items: [T?]) -> List<T> { items.filter_map(item => item) }

// Returns the stories' words, the searches, and the text of the feed.
fn World.contents(self) -> (List<List<Text>>, List<Saved>, Text) {
  var stories = List<List<Text>>(), searches = List<Saved>(), text = ""
  for line in @lines {
    match line {
      :story(a, b, c) => {
        mentions = present<Mention>([a, b, c])
        text.add("story: {mentions.map(mention => mention.written()).join(" ")}\n")
        stories.push(mentions.flat_map(mention => mention.words()))
      }
      :search(a, b, c, unwanted) => {
        name = "reader{searches.size}"
        terms = present<Term>([a, b, c])
        required = Set.of(terms.map(term => term.word())).keys()
        given = terms.flat_map(term => term.alone().words())
        excluded = present<Term>([unwanted]).map(term => term.word()).filter(w => not given.has(w))
        text.add("search {name}: {(required + excluded.map(word => "-{word}")).join(" ")}\n")
        searches.push(Saved { name, required, excluded, saved_after: stories.size })
      }
    }
  }

  (stories, searches, text)
}

pub fn World.feed(self) -> Feed { feed.parse(@contents().2) }

pub fn World.cluster(self) -> Cluster {
  Cluster { servers: @servers, policy: Policy { window: 2 * @window, hot: @hot } }
}

pub fn World.expected(self) -> Outcome {
  (stories, searches, _) = @contents()
  cluster = @cluster()
  window = cluster.policy.window
  var expected = Outcome { comparisons: List.filled(@servers, 0) }
  for search in searches {
    alternative = AlternativeId { search: search.name, index: 0 }
    first = rarest(search, stories[..search.saved_after].last_items(window))
    var filed = copy first, reviewed_at = search.saved_after, matches = List<Size>()
    for number in search.saved_after + 1..=stories.size {
      story = stories[number - 1]
      if search.required.all(w => story.has(w)) and not search.excluded.any(w => story.has(w)) {
        matches.push(number)
      }

      if not story.has(filed.word) { continue }
      expected.comparisons[cluster.home_of(filed.word)] += 1
      recent = stories[..number].last_items(window)
      now = counted(filed.word, recent)
      if now.count < @hot { continue }
      if now.count < 2 * filed.count and number < reviewed_at + window { continue }
      best = rarest(search, recent)
      if best.count < now.count {
        expected.moves.push(Move { alternative, after: number, from: now, to: best })
      }

      filed = if best.count < now.count { best } else { now }
      reviewed_at = number
    }

    expected.first_words[alternative] = first.word
    if not matches.is_empty() { expected.matches[search.name] = matches }
  }

  expected.moves.sort_by(move => (move.after, move.alternative.search[..]))
  expected
}

fn counted(word: Str, recent: [List<Text>]) -> CountedWord {
  CountedWord { word, count: recent.count(story => story.has(word)) }
}

fn rarest(search: Saved, recent: [List<Text>]) -> CountedWord {
  search.required.map(word => counted(word, recent)).sorted_by(each_word => each_word.count)[0]
}

// Generated lists are short, so this makes a long feed, in which the main topic keeps changing.
pub fn busy_world(seed: Int) -> World {
  var rng = random.new(seed), lines = List<Line>(), breaking = Topic.port
  for _ in 0..200 {
    if rng.below(12) == 0 { breaking = any_topic(edit rng) }
    lines.push(if rng.below(8) == 0 { any_search(edit rng) } else { any_story(breaking, edit rng) })
  }

  World { lines, servers: 2 + rng.below(4), window: 2 + rng.below(4), hot: 1 + rng.below(3) }
}

fn any_topic(edit rng: random.Rng) -> Topic { Topic.all[rng.below(Topic.all.size)] }

fn any_search(edit rng: random.Rng) -> Line {
  (a, b, c, d) = (any_term(edit rng), any_term(edit rng), any_term(edit rng), any_term(edit rng))
  :search(a, b, maybe(c, edit rng), maybe(d, edit rng))
}

fn any_term(edit rng: random.Rng) -> Term {
  Term { topic: any_topic(edit rng), has_article: rng.below(4) == 0 }
}

fn any_story(breaking: Topic, edit rng: random.Rng) -> Line {
  a = any_mention(breaking, edit rng)
  b = any_mention(any_topic(edit rng), edit rng)
  c = any_mention(any_topic(edit rng), edit rng)
  :story(a, maybe(b, edit rng), maybe(c, edit rng))
}

fn any_mention(topic: Topic, edit rng: random.Rng) -> Mention {
  Mention {
    conjunction: maybe(Conjunction.all[rng.below(Conjunction.all.size)], edit rng),
    preposition: maybe(Preposition.all[rng.below(Preposition.all.size)], edit rng),
    term: Term { topic, has_article: rng.below(2) == 0 },
  }
}

fn maybe<T>(take value: T, edit rng: random.Rng) -> T? {
  if rng.below(2) == 0 { value } else { none }
}
