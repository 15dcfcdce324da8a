// What a reader can rely on, stated over all of the news and not just one word's share of it.
// Nothing calls these. They're here to be proved.
import ./alternative { AlternativeId }
import ./audit
import ./lemmas
import ./newsroom { Newsroom }
import ./server
import ./news { StoryNumber, is_match, matches_between }

// Once messages settle, each search has matched exactly the stories that a single server would have
// found, once each. This is the check that the command makes, so it passes for every feed, cluster
// and order of messages.
pub proof fn settled_matches_are_a_single_servers(room: Newsroom) {
  require room.has_settled()
  claim if room.outcome() returns outcome { audit.is_all_right(room.feed, outcome) }

  if room.outcome() returns outcome {
    prove every _, search in room.feed.searches { audit.is_right(search, room.feed, outcome) } by {
      through = room.feed.last_story_for(search.name)
      expected = matches_between(search, room.feed.stories, search.saved_after, through)
      newsroom.told_of(room, search, 0)
      prove every index in 0..search.alternatives.size {
        room.desk.first_words.has(AlternativeId { search: search.name, index })
      } by {
        newsroom.is_filed(room, AlternativeId { search: search.name, index })
      }

      listed = outcome.matches_of(search.name)
      prove every number: StoryNumber { listed.count_of(number) == expected.count_of(number) } by {
        newsroom.told_of(room, search, number)
        permutation_count_of(listed, room.desk.matches_of(search.name), number)
      }

      lemmas.matches_are_sorted(search, room.feed.stories, search.saved_after, through)
      permutation_sorted(listed, expected, (a, b) => a < b)
    }
  }
}

// Even before then, a reader is never told of a story twice, or of one that doesn't match.
pub proof fn no_match_is_false_or_repeated(room: Newsroom, name: Text, number: StoryNumber) {
  require room.feed.searches.has(name)

  spec search = room.feed.searches[name]
  claim room.desk.matches_of(name).count_of(number) <= 1
  claim if room.desk.matches_of(name).has(number) {
    search.saved_after < number <= room.feed.stories.size
      and is_match(search, room.feed.stories[number - 1])
  }

  newsroom.told_of(room, search, number)
  lemmas.each_match_is_listed_once(
    search,
    room.feed.stories,
    search.saved_after,
    room.feed.last_story_for(name),
    number,
  )
}

// Nor are they ever told of a story that came after their cancellation in the feed, and their
// search never moves at one.
pub proof fn nothing_follows_a_cancellation(room: Newsroom, at: Size, later: Size) {
  require at < later < room.feed.items.size
  claim if room.feed.items[at] is :cancellation(cancelled)
      and room.feed.items[later] is :story(story) {
    not room.desk.matches_of(cancelled.search.name).has(story.number)
      and every move in room.desk.moves {
        move.alternative.search != cancelled.search.name or move.after < story.number
      }
  }
}

// Two feeds with the same stories give a search the same matches, if it's saved and cancelled at
// the same stories in both, or cancelled in neither. So no other search's cancellation changes
// them.
pub proof fn other_searches_change_no_match(one: Newsroom, other: Newsroom, name: Text) {
  require one.has_settled(), other.has_settled(), identical(one.feed.stories, other.feed.stories)
  require one.feed.searches.has(name), other.feed.searches.has(name)
  require identical(one.feed.searches[name], other.feed.searches[name])
  require one.feed.last_story_for(name) == other.feed.last_story_for(name)
  claim every number: StoryNumber {
    one.desk.matches_of(name).count_of(number) == other.desk.matches_of(name).count_of(number)
  } by {
    newsroom.told_of(one, one.feed.searches[name], number)
    newsroom.told_of(other, other.feed.searches[name], number)
  }
}

// Each alternative of a search that has been sent out is in exactly one place: on a shelf, under
// review, or in a message. Or else it has been dropped, which takes a cancellation of that search.
pub proof fn alternative_is_in_one_place(room: Newsroom, id: AlternativeId) {
  spec sent_out = room.feed.items[..room.desk.items_published]
  claim room.servers.sum(held => held.copies_of(id) + held.times_dropped(id))
      + (room.from_desk + room.from_servers).count(message => message.carries(id))
    == Int(any item in sent_out {
      item is :search(search) and search.name == id.search and id.index < search.alternatives.size
    })

  claim every held in room.servers {
    held.times_dropped(id) == 0 or room.feed.cancellations.has(id.search)
  } by {
    server.drops_only_cancelled(held, id, room.feed.cancellations, room.feed.stories)
  }

  newsroom.copies_are_duties(room, id)
}
