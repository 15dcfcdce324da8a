// Reads a feed, which lists searches, stories and cancellations in the order that they happen:
//
//     # A comment
//     search amal: port (strike OR walkout) -football
//     story: Port workers vote to strike
//     cancel: amal
import ./alternative { AlternativeId }
import ./news {
  Cancellation, Cancellations, Item, Search, Story, StoryNumber, is_match, is_numbered,
}
import ./prefixes
import ./query
import ./spacing { terms, trim }
import ./words { Word }

pub type Feed {
  pub readonly items: List<Item> = [],
  pub readonly stories: List<Frozen<Story>> = [],
  pub readonly searches: Map<Text, Frozen<Search>> = Map(),  // by name
  pub readonly cancellations: Cancellations = Map(),         // in the feed's order
  // How the first search that required each word spelled it, since a standard spelling can look
  // wrong to a reader.
  pub readonly spellings: Map<Word, Text> = Map(),
}
  // The servers are sent `items`, and checked against the other lists, so those agree.
  claim is_numbered(@stories) and story_count(@items) == @stories.size
  claim every name, search in @searches {
    search.name == name and search.saved_after <= @stories.size
  }
  claim every name: Text { search_count(@items, name) == Int(@searches.has(name)) }
  claim every name: Text {
    cancellation_count(@items, name) == Int(@cancellations.has(name))
  }
  claim every i, item in @items {
    is_listed(item, story_count(@items[..i]), @stories, @searches, @cancellations)
  }

  // Only a search that has been saved is cancelled.
  claim every name, cancellation in @cancellations {
    @searches.get(name) is some(search)
      and identical(search, cancellation.search)
      and search.saved_after <= cancellation.after <= @stories.size
  }

  // A story has just the words of its headline, as they're written and behind their prefixes.
  claim every story in @stories {
    if words.split(story.headline) returns written {
      every word: Word { story.words.has(word) == prefixes.any_gives(written, word) }
    }
  }

  // No search excludes a story for having one of its required words, just as the reader typed it.
  claim every _, search in @searches {
    every required in search.alternatives {
      every word in search.excluded { not prefixes.any_gives(required, word) }
    }
  }

// Returns the number of the last story that the search follows, which is the feed's last unless it
// was cancelled.
pub fn Feed.last_story_for(self, search: Text) -> StoryNumber {
  if @cancellations.is_empty() { return @stories.size }  // This saves hashing the name.
  @cancellations.get(search)?.after else @stories.size
}

pub spec fn Feed.has_alternative(self, id: AlternativeId) -> Bool {
  @searches.get(id.search) is some(search) and id.index < search.alternatives.size
}

pub spec fn story_count(items: [Item]) -> Int { items.count(item => item is :story(_)) }

pub spec fn search_count(items: [Item], name: Text) -> Int {
  items.count(item => item is :search(search) and search.name == name)
}

pub spec fn cancellation_count(items: [Item], name: Text) -> Int {
  items.count(item => item is :cancellation(cancellation) and cancellation.search.name == name)
}

// The item is the story after story `latest`, or a search that was saved or cancelled then.
pub spec fn is_listed(
  item: Item,
  latest: Int,
  stories: [Frozen<Story>],
  searches: Map<Text, Frozen<Search>>,
  cancellations: Cancellations,
) -> Bool {
  match item {
    :story(story) => 0 <= latest < stories.size and identical(story, stories[latest])
    :search(search) => search.saved_after == latest
      and searches.get(search.name) is some(listed)
      and identical(search, listed)
    :cancellation(cancellation) => cancellation.after == latest
      and cancellations.get(cancellation.search.name) is some(listed)
      and identical(cancellation, listed)
  }
}

const other_line_breaks: List<Text> = ["\r", "\u{b}", "\u{c}", "\u{85}", "\u{2028}", "\u{2029}"]

pub type Problem =
  | not_utf8
  | hidden_line
  | unknown_line
  | repeated_name
  | invalid_query(query.Problem)
  | not_one_name
  | unknown_name
  | already_cancelled

pub fn Problem.message(self) -> Str {
  match self {
    :not_utf8 => "the line isn't UTF-8"
    :hidden_line => "only LF or CR LF can end a line, but this one has another line break inside it"
    :unknown_line => "expected `story: HEADLINE`, `search NAME: WORDS` or `cancel: NAME`"
    :repeated_name => "an earlier search has this name"
    :invalid_query(problem) => problem.message
    :not_one_name => "`cancel:` must be followed by exactly one search's name"
    :unknown_name => "no earlier search has this name, which must be written just as it was saved"
    :already_cancelled => "this search is already cancelled"
  }
}

pub data InvalidLine { line_number: Int, problem: Problem }

pub fn parse(input: [u8]) -> Feed {
  var feed = Feed {}
  without_byte_order_mark = input.strip_prefix("\u{feff}") else input
  for index, line in without_byte_order_mark.split('\n').list() {
    feed.add_line(line) catch problem { fail InvalidLine { line_number: index + 1, problem } }
  }

  feed
}

fn Feed.add_line(edit self, bytes: [u8]) {
  line = trim(bytes.utf8() else fail Problem.not_utf8)

  // What follows the break looks like a line of its own, and may be a cancellation.
  if other_line_breaks.any(line_break => line.contains(line_break)) { fail Problem.hidden_line }
  if line.is_empty() or line.starts_with("#") { return }
  (label, some(text)) = line.cut(':') else fail Problem.unknown_line
  match terms(label) {
    ["story"] => @add_story(trim(text))
    ["search", name] => @add_search(name, text)
    ["cancel"] => @cancel(text)
    else => fail Problem.unknown_line
  }
}

fn Feed.add_story(edit self, headline: Str) {
  number = StoryNumber(@stories.size + 1)
  story_words = prefixes.words_given_by(words.split(headline))
  story = Frozen.of(Story { number, headline, words: story_words })
  @stories.push(story)
  @items.push(:story(story))
}

fn Feed.add_search(edit self, name: Str, text: Str) {
  // Its alternatives match just the stories that fit what was typed.
  claim if succeeds and query.parse(text) returns as_typed {
    every story: Story { is_match(@searches[name], story) == as_typed.fits(story) }
  }

  if @searches.has(name) { fail Problem.repeated_name }
  typed = query.parse(text) catch problem { fail Problem.invalid_query(problem) }
  alternatives = typed.alternatives() catch problem { fail Problem.invalid_query(problem) }
  for word, spelling in typed.spellings {
    if not @spellings.has(word) { @spellings[word] = spelling }
  }

  excluded = typed.excluded.keys()
  search = Frozen.of(Search { name, alternatives, excluded, saved_after: @stories.size })
  @searches[name] = search
  @items.push(:search(search))
}

fn Feed.cancel(edit self, text: Str) {
  [name] = terms(text) else fail Problem.not_one_name
  search = @searches.get(name) else fail Problem.unknown_name
  if @cancellations.has(name) { fail Problem.already_cancelled }
  cancellation = Cancellation { search, after: @stories.size }
  @cancellations[name] = cancellation
  @items.push(:cancellation(cancellation))
}
