// Small generated feeds, and a plain model of what should come of one. The model follows one search
// at a time, with no messages, and takes nothing from the program but which server has each word.
import random
import ./alternative { AlternativeId }
import ./feed { Feed }
import ./filing { Policy }
import ./outcome { Outcome }
import ./protocol { Cluster, CountedWord, Move }

// With so few words, searches often match, and words often get hot. Readers and journalists type
// any of a topic's spellings, and nothing that the model expects depends on which.
pub table Topic | word: Str | spellings: Str {
  britain       | "uk"      | "uk UK U.K. u.k"
  thousand      | "1000"    | "1000 1,000 ١٬٠٠٠ ₁₀₀₀"
  // This starts with a lam of its own.
  refugees      | "لاجوون"  | "لاجئون لاجؤون لاجءون لاجي\u{654}\u{064f}ـون"
  heat          | "حر"      | "حر حَرّ"  // This has only two letters.
}

pub table Conjunction | letter: Str {
  wa                  | "و"
  fa                  | "ف"
}

pub table Preposition | letter: Str {
  bi                  | "ب"
  ka                  | "ك"
  li                  | "ل"
}

// A search's word, and a story's. The model knows which prefixes it put on, so it never has to take
// any off.
pub data Term { topic: Topic, has_article: Bool, spelling: u8 }
pub data Mention { conjunction: Conjunction?, preposition: Preposition?, term: Term }

// What a reader types. With at most three parts on each side of an OR, it's never over the limit.
pub data Choice { first: Term, second: Term? }
pub type Part = word(Term) | brackets(Choice, Choice, Choice?)
pub data Wording { first: Part, second: Part?, third: Part? }

pub type Line =
  | story(Mention, Mention?, Mention?)
  | search(Wording, Wording?, excluded: Term?)
  // This chooses one of the searches that are still running, if there are any.
  | cancel(choice: u8)

pub type Few = Int where 1 <= it <= 5
pub data World { lines: List<Line>, servers: Few, window: Few, hot: Few }

data Saved {
  name: Text,
  wordings: List<Wording>,
  excluded: List<Term>,
  saved_after: Size,
  cancelled_after: Size? = none,
}

fn Term.word(self) -> Text {
  if @has_article { "ال" + @topic.word } else { @topic.word }
}

fn Term.written(self) -> Text {
  spellings = @topic.spellings.words().list()
  (if @has_article { "ال" } else { "" }) + spellings[Int(@spelling) % spellings.size]
}

fn Mention.written(self) -> Text {
  joined = (@preposition?.letter else "") + @term.written()
  (@conjunction?.letter else "") + joined.replace("لالل", "لل").replace("لال", "لل")
}

// Of the words that a search here can name, those that a story has if it has this.
fn Mention.words(self) -> List<Text> {
  may_have_article = @term.has_article or (@preposition == :li and @term.topic == :refugees)
  if may_have_article { return ["ال" + @term.topic.word, @term.topic.word] }
  is_bare = @conjunction is none and @preposition is none
  if is_bare or @term.topic != :heat { [@term.word()] } else { [] }
}

fn Term.alone(self) -> Mention { Mention { conjunction: none, preposition: none, term: self } }

fn present<T: Copy>(items: [T?]) -> List<T> { items.filter_map(item => item) }

fn Choice.terms(self) -> List<Term> { present<Term>([@first, @second]) }

fn Part.choices(self) -> List<List<Term>> {
  match self {
    :word(term) => [[term]]
    :brackets(a, b, c) => present<Choice>([a, b, c]).map(choice => choice.terms())
  }
}

fn Part.written(self) -> Text {
  text = @choices().map(terms => terms.map(term => term.written()).join(" ")).join(" أو ")
  if self is :word(_) { text } else { "({text})" }
}

fn Wording.parts(self) -> List<Part> { present<Part>([@first, @second, @third]) }

fn Wording.written(self) -> Text { @parts().map(part => part.written()).join(" ") }

// This counts through the choices as an odometer would.
fn Wording.alternatives(self) -> List<List<Text>> {
  var count = 1
  for part in @parts() { count *= part.choices().size }
  List.filled_by(count, index => {
    var words = List<Text>(), period = count
    for part in @parts() {
      choices = part.choices()
      period /= choices.size
      for term in choices[index / period % choices.size] { words.push_unique(term.word()) }
    }

    words
  })
}

// This reads the search as it was typed, and knows nothing of alternatives.
fn Saved.fits(self, story: [Text]) -> Bool {
  not @excluded.any(term => story.has(term.word()))
    and @wordings.any(wording => wording.parts().all(part => {
      part.choices().any(terms => terms.all(term => story.has(term.word())))
    }))
}

// Returns the stories' words, the searches, and the text of the feed.
fn World.contents(self) -> (List<List<Text>>, List<Saved>, Text) {
  var stories = List<List<Text>>(), searches = List<Saved>(), text = ""
  for line in @lines {
    match line {
      :story(a, b, c) => {
        mentions = present<Mention>([a, b, c])
        text.add("story: {mentions.map(mention => mention.written()).join(" ")}\n")
        stories.push(mentions.flat_map(mention => mention.words()))
      }
      :search(a, b, unwanted) => {
        name = "reader{searches.size}"
        wordings = present<Wording>([a, b])
        parts = wordings.flat_map(wording => wording.parts())
        terms = parts.flat_map(part => part.choices().flat_map(choice => choice))
        given = terms.flat_map(term => term.alone().words())
        excluded = present<Term>([unwanted]).filter(term => not given.has(term.word()))
        typed = wordings.map(wording => wording.written()).join(" OR ")
        text.add("search {name}: {typed}{excluded.map(term => " -{term.written()}").join("")}\n")
        searches.push(Saved { name, wordings, excluded, saved_after: stories.size })
      }
      :cancel(choice) => {
        running =
          List.filled_by(searches.size, at => at).filter(at => searches[at].cancelled_after is none)
        if running.is_empty() { continue }
        edit search = searches[running[Int(choice) % running.size]]
        text.add("cancel: {search.name}\n")
        search.cancelled_after = stories.size
      }
    }
  }

  (stories, searches, text)
}

pub fn World.feed(self) -> Feed { feed.parse(@contents().2) }

pub fn World.cluster(self) -> Cluster {
  Cluster { servers: @servers, policy: Policy { window: 2 * @window, hot: @hot } }
}

pub fn World.expected(self) -> Outcome {
  (all_stories, searches, _) = @contents()
  var expected = Outcome { comparisons: List.filled(@servers, 0) }
  for search in searches.sorted_by(saved => saved.name[..]) {
    // For a search that's cancelled, it's as if the feed had ended there.
    stories = all_stories[..search.cancelled_after else all_stories.size]
    for number in search.saved_after + 1..=stories.size {
      if search.fits(stories[number - 1]) {
        expected.matches.get_or_insert(search.name, []).push(number)
      }
    }

    for index, required in search.wordings.flat_map(wording => wording.alternatives()) {
      alternative = AlternativeId { search: search.name, index }
      @follow(alternative, required, search.saved_after, stories, edit expected)
    }
  }

  expected.moves.sort_by(move => move.after)  // This keeps the order of names and alternatives.
  expected
}

// Adds an alternative's first word, comparisons and moves, as if it were a search of its own.
fn World.follow(
  self,
  alternative: AlternativeId,
  required: [Text],
  saved_after: Size,
  stories: [List<Text>],
  edit expected: Outcome,
) {
  cluster = @cluster()
  window = cluster.policy.window
  var filed = rarest(required, stories[..saved_after].last_items(window)), reviewed_at = saved_after
  expected.first_words[alternative] = filed.word
  for number in saved_after + 1..=stories.size {
    if not stories[number - 1].has(filed.word) { continue }
    expected.comparisons[cluster.home_of(filed.word)] += 1
    recent = stories[..number].last_items(window)
    now = counted(filed.word, recent)
    if now.count < @hot { continue }
    if now.count < 2 * filed.count and number < reviewed_at + window { continue }
    best = rarest(required, recent)
    if best.count < now.count {
      expected.moves.push(Move { alternative, after: number, from: now, to: best })
    }

    filed = if best.count < now.count { best } else { now }
    reviewed_at = number
  }
}

fn counted(word: Str, recent: [List<Text>]) -> CountedWord {
  CountedWord { word, count: recent.count(story => story.has(word)) }
}

fn rarest(required: [Text], recent: [List<Text>]) -> CountedWord {
  required.map(word => counted(word, recent)).sorted_by(each_word => each_word.count)[0]
}

// Generated lists are short, so this makes a long feed, in which the main topic keeps changing.
pub fn busy_world(seed: Int) -> World {
  var rng = random.new(seed), lines = List<Line>(), breaking = Topic.britain
  for _ in 0..200 {
    if rng.below(12) == 0 { breaking = any_topic(edit rng) }
    lines.push(if rng.below(8) == 0 { any_search(edit rng) } else { any_story(breaking, edit rng) })
    if rng.below(20) == 0 { lines.push(:cancel(u8(rng.below(256)))) }
  }

  World { lines, servers: 2 + rng.below(4), window: 2 + rng.below(4), hot: 1 + rng.below(3) }
}

fn any_topic(edit rng: random.Rng) -> Topic { Topic.all[rng.below(Topic.all.size)] }

fn any_search(edit rng: random.Rng) -> Line {
  (a, b, unwanted) = (any_wording(edit rng), any_wording(edit rng), any_term(edit rng))
  :search(a, maybe(b, edit rng), maybe(unwanted, edit rng))
}

fn any_wording(edit rng: random.Rng) -> Wording {
  (a, b, c) = (any_part(edit rng), any_part(edit rng), any_part(edit rng))
  Wording { first: a, second: b, third: maybe(c, edit rng) }
}

fn any_part(edit rng: random.Rng) -> Part {
  if rng.below(6) > 0 { return :word(any_term(edit rng)) }
  (a, b, c) = (any_choice(edit rng), any_choice(edit rng), any_choice(edit rng))
  :brackets(a, b, maybe(c, edit rng))
}

fn any_choice(edit rng: random.Rng) -> Choice {
  (a, b) = (any_term(edit rng), any_term(edit rng))
  Choice { first: a, second: maybe(b, edit rng) }
}

fn any_term(edit rng: random.Rng) -> Term {
  Term { topic: any_topic(edit rng), has_article: rng.below(4) == 0, spelling: u8(rng.below(256)) }
}

fn any_story(breaking: Topic, edit rng: random.Rng) -> Line {
  a = any_mention(breaking, edit rng)
  b = any_mention(any_topic(edit rng), edit rng)
  c = any_mention(any_topic(edit rng), edit rng)
  :story(a, maybe(b, edit rng), maybe(c, edit rng))
}

fn any_mention(topic: Topic, edit rng: random.Rng) -> Mention {
  Mention {
    conjunction: maybe(Conjunction.all[rng.below(Conjunction.all.size)], edit rng),
    preposition: maybe(Preposition.all[rng.below(Preposition.all.size)], edit rng),
    term: Term { topic, has_article: rng.below(2) == 0, spelling: u8(rng.below(256)) },
  }
}

fn maybe<T>(take value: T, edit rng: random.Rng) -> T? {
  if rng.below(2) == 0 { value } else { none }
}
