// Why each step of a newsroom keeps its claims.
part of newsroom

proof fn is_expected(room: Newsroom, id: ServerId, request: ToServer) {
  spec news = room.feed.stories

  require id < room.servers.size
  require every duty: Duty {
    duties.of_request(id, request, duty, news)
      <= duties.of_messages(room.from_desk, duty, news)
        + duties.of_messages(room.from_servers, duty, news)
  }

  claim room.servers[id].expects(request, [], news)

  prove every duty: Duty {
    if duty is :hold(_) or duty.is_reply_to(id) {
      room.servers[id].duties([], duty, news) + duties.of_request(id, request, duty, news)
        <= Int(duty is :hold(_))
    }
  } by {
    is_within_total(room.servers, id, duty, news)
    brought_once(room.feed, room.desk.items_published, duty)
  }

  server.is_expected(room.servers[id], request, news)
}

proof fn is_within_total(servers: [Server], id: ServerId, duty: Duty, news: [Frozen<Story>]) {
  require id < servers.size,
    every other, held in servers { other == id or not duty.is_reply_to(held.id) }
  claim servers[id].duties([], duty, news) <= servers_duties(servers, duty, news)

  prove every other in servers.without(id) { other.duties([], duty, news) >= 0 } by {
    server.duties_are_not_negative(other, duty, news)
  }

  sum_without(servers, id, held => held.duties([], duty, news))
}

proof fn brought_once(feed: Feed, published: Size, duty: Duty) {
  require published <= feed.items.size
  claim match duty {
    :hold(name) | :announce(name) => brought(feed, published, duty)
        == search_count(feed.items[..published], name)
      and brought(feed, published, duty) <= 1
    :tell(_, _) => true
    :answer(_) | :send_latest(_) => brought(feed, published, duty) == 0
  }

  if published > 0 { brought_once(feed, published - 1, duty) }
}

proof fn desk_sends(room: Newsroom, messages: [Message], latest: Int) {
  spec (cluster, news) = (room.desk.cluster, room.feed.stories)

  require every id in 0..room.servers.size {
    cluster.is_share(id, room.desk.latest, messages, latest, news)
  }

  claim every id, held in room.servers {
    cluster.is_share(id, held.heard_through, room.from_desk + messages, latest, news)
  } by {
    shares_join(
      cluster, id, held.heard_through, room.from_desk, room.desk.latest, messages, latest, news,
    )
  }
}

proof fn desk_message_arrives(room: Newsroom, at: Size, id: ServerId, request: ToServer) {
  spec (cluster, news, latest) = (room.desk.cluster, room.feed.stories, room.desk.latest)

  require at < room.from_desk.size, identical(room.from_desk[at], :to_server(id, request))
  require every i in 0..at { not room.from_desk[i].is_for(id) }

  claim every other, held in room.servers {
    heard = if other == id { heard_after(request, held.heard_through) } else { held.heard_through }
    cluster.is_share(other, heard, room.from_desk.without(at), latest, news)
      and (other != id or cluster.is_in_turn(id, held.heard_through, request, news))
  } by {
    share_goes_on(cluster, other, held.heard_through, room.from_desk, at, latest, news)
  }
}

proof fn shares_join(
  cluster: Cluster,
  id: Int,
  heard: Int,
  earlier: [Message],
  cut: Int,
  later: [Message],
  latest: Int,
  news: [Frozen<Story>],
) {
  require cluster.is_share(id, heard, earlier, cut, news),
    cluster.is_share(id, cut, later, latest, news)
  claim cluster.is_share(id, heard, earlier + later, latest, news)

  if earlier.first() is some(first) {
    next = if first is :to_server(to, request) and to == id {
      heard_after(request, heard)
    } else {
      heard
    }

    shares_join(cluster, id, next, earlier[1..], cut, later, latest, news)
  } else if later.first() is some(first) and not first.is_for(id) {
    shares_join(cluster, id, heard, earlier, cut, later[1..], latest, news)
  }
}

proof fn share_goes_on(
  cluster: Cluster,
  id: Int,
  heard: Int,
  messages: [Message],
  at: Int,
  latest: Int,
  news: [Frozen<Story>],
) {
  require cluster.is_share(id, heard, messages, latest, news), 0 <= at < messages.size
  claim if not messages[at].is_for(id) {
    cluster.is_share(id, heard, messages.without(at), latest, news)
  }

  claim if messages[at] is :to_server(to, request)
      and to == id
      and every i in 0..at { not messages[i].is_for(id) } {
    cluster.is_in_turn(id, heard, request, news)
      and cluster.is_share(id, heard_after(request, heard), messages.without(at), latest, news)
  }

  if at > 0 {
    next = if messages[0] is :to_server(to, request) and to == id {
      heard_after(request, heard)
    } else {
      heard
    }

    share_goes_on(cluster, id, next, messages[1..], at - 1, latest, news)
  }
}
