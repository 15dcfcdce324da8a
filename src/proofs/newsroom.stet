// Why each step of a newsroom keeps its claims.
part of newsroom

proof fn is_expected(room: Newsroom, id: ServerId, request: ToServer) {
  spec news = room.feed.stories

  require id < room.servers.size
  require every duty: Duty {
    duties.of_request(id, request, duty, news)
      <= duties.of_messages(room.from_desk, duty, news)
        + duties.of_messages(room.from_servers, duty, news)
  }

  claim room.servers[id].expects(request, [], news)

  prove every duty: Duty {
    if duty is :hold(_) or duty.is_reply_to(id) {
      room.servers[id].duties([], duty, news) + duties.of_request(id, request, duty, news)
        <= Int(duty is :hold(_))
    }
  } by {
    is_within_total(room.servers, id, duty, news)
    brought_once(room.feed, room.desk.items_published, duty)
  }

  server.is_expected(room.servers[id], request, news)
}

// A server never hears of a story before it knows of the cancellations that came earlier. `rest` is
// what's left on its way from the desk once it has heard up to `heard`.
proof fn is_ready(room: Newsroom, id: ServerId, heard: Int, rest: [Message]) {
  spec (cluster, news) = (room.desk.cluster, room.feed.stories)

  require id < room.servers.size, cluster.is_share(id, heard, rest, room.desk.latest, news)
  require every message in room.from_desk {
    if message is :to_server(to, :cancellation(sent)) and to == id {
      heard <= sent.after or any other in rest { identical(other, message) }
    }
  }

  claim room.servers[id].is_ready_for(heard, room.feed.cancellations)

  share_goes_forward(cluster, id, heard, rest, room.desk.latest, news)
  prove every name, cancellation in room.feed.cancellations {
    cancellation_count(room.feed.items[..room.desk.items_published], name) > 0
      or room.desk.latest <= cancellation.after
  } by {
    is_still_to_come(room.feed, room.desk.items_published, name)
  }
}

proof fn is_still_to_come(feed: Feed, published: Size, name: Text) {
  require published <= feed.items.size, feed.cancellations.has(name)
  claim cancellation_count(feed.items[..published], name) > 0
    or story_count(feed.items[..published]) <= feed.cancellations[name].after
  decreases feed.items.size - published

  if published < feed.items.size { is_still_to_come(feed, published + 1, name) }
}

proof fn share_goes_forward(
  cluster: Cluster,
  id: Int,
  heard: Int,
  messages: [Message],
  latest: Int,
  news: [Frozen<Story>],
) {
  require cluster.is_share(id, heard, messages, latest, news)
  claim heard <= latest
  claim every message in messages {
    if message is :to_server(to, :cancellation(sent)) and to == id { heard <= sent.after }
  }

  if messages.first() is some(first) {
    next = if first is :to_server(to, request) and to == id {
      heard_after(request, heard)
    } else {
      heard
    }

    share_goes_forward(cluster, id, next, messages[1..], latest, news)
  }
}

proof fn is_within_total(servers: [Server], id: ServerId, duty: Duty, news: [Frozen<Story>]) {
  require id < servers.size,
    every other, held in servers { other == id or not duty.is_reply_to(held.id) }
  claim servers[id].duties([], duty, news) <= servers_duties(servers, duty, news)

  prove every other in servers.without(id) { other.duties([], duty, news) >= 0 }
}

proof fn brought_once(feed: Feed, published: Size, duty: Duty) {
  require published <= feed.items.size
  claim match duty {
    :hold(id) | :announce(id) => brought(feed, published, duty)
        == Int(feed.has_alternative(id)) * search_count(feed.items[..published], id.search)
      and brought(feed, published, duty) <= 1
    :tell(_, _) => true
    :answer(_) | :send_latest(_) => brought(feed, published, duty) == 0
  }

  if published > 0 { brought_once(feed, published - 1, duty) }
}

proof fn desk_sends(room: Newsroom, messages: [Message], latest: Int) {
  spec (cluster, news) = (room.desk.cluster, room.feed.stories)

  require every id in 0..room.servers.size {
    cluster.is_share(id, room.desk.latest, messages, latest, news)
  }

  claim every id, held in room.servers {
    cluster.is_share(id, held.heard_through, room.from_desk + messages, latest, news)
  } by {
    shares_join(
      cluster, id, held.heard_through, room.from_desk, room.desk.latest, messages, latest, news,
    )
  }
}

proof fn desk_message_arrives(room: Newsroom, at: Size, id: ServerId, request: ToServer) {
  spec (cluster, news, latest) = (room.desk.cluster, room.feed.stories, room.desk.latest)

  require at < room.from_desk.size, identical(room.from_desk[at], :to_server(id, request))
  require every i in 0..at { not room.from_desk[i].is_for(id) }

  claim every other, held in room.servers {
    heard = if other == id { heard_after(request, held.heard_through) } else { held.heard_through }
    cluster.is_share(other, heard, room.from_desk.without(at), latest, news)
      and (other != id or cluster.is_in_turn(id, held.heard_through, request, news))
  } by {
    share_goes_on(cluster, other, held.heard_through, room.from_desk, at, latest, news)
  }
}

proof fn shares_join(
  cluster: Cluster,
  id: Int,
  heard: Int,
  earlier: [Message],
  cut: Int,
  later: [Message],
  latest: Int,
  news: [Frozen<Story>],
) {
  require cluster.is_share(id, heard, earlier, cut, news),
    cluster.is_share(id, cut, later, latest, news)
  claim cluster.is_share(id, heard, earlier + later, latest, news)

  if earlier.first() is some(first) {
    next = if first is :to_server(to, request) and to == id {
      heard_after(request, heard)
    } else {
      heard
    }

    shares_join(cluster, id, next, earlier[1..], cut, later, latest, news)
  } else if later.first() is some(first) and not first.is_for(id) {
    shares_join(cluster, id, heard, earlier, cut, later[1..], latest, news)
  }
}

proof fn share_goes_on(
  cluster: Cluster,
  id: Int,
  heard: Int,
  messages: [Message],
  at: Int,
  latest: Int,
  news: [Frozen<Story>],
) {
  require cluster.is_share(id, heard, messages, latest, news), 0 <= at < messages.size
  claim if not messages[at].is_for(id) {
    cluster.is_share(id, heard, messages.without(at), latest, news)
  }

  claim if messages[at] is :to_server(to, request)
      and to == id
      and every i in 0..at { not messages[i].is_for(id) } {
    cluster.is_in_turn(id, heard, request, news)
      and cluster.is_share(id, heard_after(request, heard), messages.without(at), latest, news)
  }

  if at > 0 {
    next = if messages[0] is :to_server(to, request) and to == id {
      heard_after(request, heard)
    } else {
      heard
    }

    share_goes_on(cluster, id, next, messages[1..], at - 1, latest, news)
  }
}

// With no message on its way, nobody is waiting for one, so only the desk has any reports.
pub proof fn all_is_reported(room: Newsroom, duty: Duty) {
  spec news = room.feed.stories

  require room.has_settled(), duty.is_wanted_report(room.feed.cancellations)

  claim room.desk.duties_done(duty) == brought(room.feed, room.feed.items.size, duty)

  // Each server has answered all of its questions.
  prove every held in room.servers { held.has_no_questions() } by {
    prove every other in room.servers { other.duties([], :send_latest(held.id), news) <= 0 } by {
      server.waits_for_desk(other, held.id, news)
    }

    none_waits(room, :send_latest(held.id))  // The desk owes no reply, so no server awaits one.
    server.waits_for_desk(held, held.id, news)
  }

  prove every held in room.servers { held.duties([], duty, news) == 0 } by {
    prove every question: protocol.Question { held.duties([], :answer(question), news) == 0 } by {
      prove every other in room.servers { other.duties([], :answer(question), news) <= 0 } by {
        server.owes_no_answer(other, question, news)
      }

      none_waits(room, :answer(question))  // No server owes this answer, so no review is open.
    }

    server.owes_no_report(held, duty, room.feed.cancellations, news)
  }
}

// Replies and the waits for them add up to 0, so if no reply is owed, nobody is waiting.
proof fn none_waits(room: Newsroom, reply: Duty) {
  require room.has_settled(), reply is :answer(_) | :send_latest(_)
  require every held in room.servers { held.duties([], reply, room.feed.stories) <= 0 }
  claim every held in room.servers { held.duties([], reply, room.feed.stories) == 0 }
}

proof fn brought_by_search(
  feed: Feed,
  published: Size,
  search: Frozen<Search>,
  number: StoryNumber,
) {
  require published <= feed.items.size,
    feed.searches.get(search.name) is some(listed) and identical(listed, search)

  spec duty = Duty.tell(search.name, number)
  claim brought(feed, published, duty)
    == if duties.of_new_search(search, duty, feed.stories) == 1 {
      search_count(feed.items[..published], search.name)
    } else {
      0
    }

  if published > 0 { brought_by_search(feed, published - 1, search, number) }
}

// The desk has a story for a search at most as often as a single server finds it, and just as often
// in the end.
pub proof fn told_of(room: Newsroom, search: Frozen<Search>, number: StoryNumber) {
  spec news = room.feed.stories

  require room.feed.searches.get(search.name) is some(listed) and identical(listed, search)

  spec told = room.desk.matches_of(search.name).count_of(number)
  spec through = room.feed.last_story_for(search.name)
  spec found = matches_between(search, news, search.saved_after, through).count_of(number)
  claim told <= found <= 1
  claim if room.has_settled() { told == found }

  duty = Duty.tell(search.name, number)
  is_wanted = duty.is_wanted_report(room.feed.cancellations)
  prove is_wanted or told == 0
  prove found == if is_wanted { duties.of_new_search(search, duty, news) } else { 0 } by {
    lemmas.each_match_is_listed_once(search, news, search.saved_after, through, number)
  }

  brought_by_search(room.feed, room.desk.items_published, search, number)
  brought_once(room.feed, room.desk.items_published, :hold(AlternativeId {
    search: search.name,
    index: 0,
  }))

  prove every held in room.servers { held.duties([], duty, news) >= 0 } by {
    server.duties_are_not_negative(held, duty, news)
  }

  if room.has_settled() and is_wanted { all_is_reported(room, duty) }
}

pub proof fn is_filed(room: Newsroom, id: AlternativeId) {
  require room.has_settled(), room.feed.has_alternative(id)
  claim room.desk.first_words.has(id)

  brought_once(room.feed, room.desk.items_published, :announce(id))
  all_is_reported(room, :announce(id))
}

pub proof fn copies_are_duties(room: Newsroom, id: AlternativeId) {
  spec sent_out = room.feed.items[..room.desk.items_published]
  spec copies = if room.feed.has_alternative(id) { search_count(sent_out, id.search) } else { 0 }
  claim room.servers.sum(held => held.copies_of(id) + held.times_dropped(id))
      + (room.from_desk + room.from_servers).count(message => message.carries(id))
    == copies
  claim copies <= 1

  news = room.feed.stories
  brought_once(room.feed, room.desk.items_published, :hold(id))
  prove every held in room.servers {
    held.copies_of(id) + held.times_dropped(id) == held.duties([], :hold(id), news)
  } by {
    server.copies_are_duties(held, id, news)
  }

  prove (room.from_desk + room.from_servers).count(message => message.carries(id))
    == duties.of_messages(room.from_desk + room.from_servers, :hold(id), news)
}
