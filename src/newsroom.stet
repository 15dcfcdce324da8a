// The desk and the servers together, running their real rules, with messages that arrive once each.
// The desk's messages to a server stay in order, and any other may overtake any. The command
// doesn't use this. It's here so that its claims are proved for every feed and every order of
// messages.
part proofs/newsroom

import ./alternative { AlternativeId }
import ./cutoffs
import ./desk { Desk }
import ./duties { Duty }
import ./feed { Feed, cancellation_count, search_count, story_count }
import ./lemmas
import ./news { Cancellations, News, Search, Story, StoryNumber, is_numbered, matches_between }
import ./outcome { Outcome }
import ./protocol { Cluster, Message, ServerId, ToDesk, ToServer, heard_after }
import ./server { Server }

pub type Newsroom {
  pub readonly feed: Feed,
  pub readonly desk: Desk,
  pub readonly servers: List<Server>,
  pub readonly from_desk: List<Message> = [],     // on their way, oldest first
  pub readonly from_servers: List<Message> = [],  // on their way
}
  claim @desk.items_published <= @feed.items.size
  claim @desk.latest == story_count(@feed.items[..@desk.items_published])
  claim @servers.size == @desk.cluster.servers
  claim every id, server in @servers { server.id == id and server.cluster == @desk.cluster }
  claim every message in @from_desk { message is :to_server(id, _) and id < @servers.size }

  // Each server has just its words' stories up to `heard_through`, and the rest are on their way.
  claim every server in @servers { server.has_heard(@feed.stories) }
  claim every id, server in @servers {
    @desk.cluster.is_share(id, server.heard_through, @from_desk, @desk.latest, @feed.stories)
  }

  // Every count is true, and every move is to a word with a lower one.
  claim every server in @servers { server.is_sound([], @feed.stories) }
  claim @desk.cluster.are_sound(@from_servers, @feed.stories)
  claim every move in @desk.moves { @desk.cluster.is_sound_move(move, @feed.stories) }

  // A question that came early isn't forgotten.
  claim every server in @servers { server.asks_if_behind() }

  // A cancellation that has been sent out has reached each server that could hold its search, or is
  // on its way there.
  claim every name, cancellation in @feed.cancellations {
    every id, server in @servers {
      if cancellation_count(@feed.items[..@desk.items_published], name) > 0
          and @desk.cluster.could_hold(id, cancellation.search) {
        server.cancelled_after.has(name) or any message in @from_desk { message.cancels(id, name) }
      }
    }
  }

  // No filing, match or move goes past a cancellation.
  claim every server in @servers { server.stops_at(@feed.cancellations, [], @feed.stories) }
  claim cutoffs.allow_messages(@feed.cancellations, @from_desk)
  claim cutoffs.allow_messages(@feed.cancellations, @from_servers)
  claim every move in @desk.moves { cutoffs.allow_report(@feed.cancellations, :moved(move)) }
  claim every name, cancellation in @feed.cancellations {
    every story in @desk.matches_of(name) { story <= cancellation.after }
  }

  // Each duty that the feed has brought so far is in one place, or has been done once.
  claim every duty: Duty {
    @desk.duties_done(duty)
        + servers_duties(@servers, duty, @feed.stories)
        + duties.of_messages(@from_desk, duty, @feed.stories)
        + duties.of_messages(@from_servers, duty, @feed.stories)
      == brought(@feed, @desk.items_published, duty)
  }

  claim every method {
    identical(@feed, old @feed) and @desk.cluster == old @desk.cluster
  }

spec fn servers_duties(servers: [Server], duty: Duty, news: [Frozen<Story>]) -> Int {
  servers.sum(server => server.duties([], duty, news))
}

// How many times the first `published` items bring the duty.
spec fn brought(feed: Feed, published: Int, duty: Duty) -> Int {
  require 0 <= published <= feed.items.size

  feed.items[..published].sum(item => duties.of_item(item, duty, feed.stories))
}

pub fn Newsroom.new(feed: Feed, cluster: Cluster) -> Newsroom {
  claim identical(result.feed, feed) and result.desk.cluster == cluster

  Newsroom {
    feed,
    desk: Desk(cluster),
    servers: List.filled_by(cluster.servers, id => Server(id, cluster)),
  }
}

pub fn Newsroom.has_settled(self) -> Bool {
  @desk.items_published == @feed.items.size and @from_desk.is_empty() and @from_servers.is_empty()
}

pub fn Newsroom.outcome(self) -> Outcome {
  Outcome(@desk, @servers.map(server => server.comparisons))
}

pub fn Newsroom.publish_next(edit self) {
  require @desk.items_published < @feed.items.size

  spec before = self
  messages = @desk.publish(@feed.items[@desk.items_published])
  proof desk_sends(before, messages, @desk.latest)
  @from_desk.append(messages)
}

// Delivers the desk's oldest message for server `id`, if there is one.
pub fn Newsroom.deliver_from_desk(edit self, id: ServerId) {
  at = @from_desk.find_where(message => message.is_for(id)) else return
  :to_server(_, request) = copy @from_desk[at] else panic("it is for a server")
  proof desk_message_arrives(self, at, id, request)
  proof is_expected(self, id, request)
  proof is_ready(self, id, heard_after(request, @servers[id].heard_through), @from_desk.without(at))
  _ = @from_desk.remove(at)
  @from_servers.append(replies(edit @servers, id, request))
}

// Delivers any one of the servers' messages.
pub fn Newsroom.deliver_from_servers(edit self, at: Size) {
  require at < @from_servers.size

  spec before = self
  match @from_servers.remove(at) {
    :to_server(id, request) => {
      proof is_expected(before, id, request)
      proof is_ready(before, id, @servers[id].heard_through, @from_desk)
      @from_servers.append(replies(edit @servers, id, request))
    }
    :to_desk(report) => {
      var out = List<Message>()
      @desk.handle(report, edit out)
      proof desk_sends(before, out, @desk.latest)
      @from_desk.append(out)
    }
  }
}

fn replies(edit servers: List<Server>, id: ServerId, request: ToServer) -> List<Message> {
  require id < servers.size
  claim every news: News, duty: Duty {
    server = (old servers)[id]
    if is_numbered(news)
        and server.has_heard(news)
        and server.can_receive(request, news)
        and server.expects(request, [], news) {
      servers_duties(servers, duty, news) + duties.of_messages(result, duty, news)
        == servers_duties(old servers, duty, news)
          + duties.of_request(server.id, request, duty, news)
    }
  }

  claim every news: News, cancellations: Cancellations {
    server = (old servers)[id]
    if is_numbered(news)
        and server.has_heard(news)
        and server.can_receive(request, news)
        and server.is_ready_for(heard_after(request, server.heard_through), cancellations)
        and server.stops_at(cancellations, [], news)
        and cutoffs.allow_request(cancellations, request) {
      servers[id].stops_at(cancellations, [], news)
        and cutoffs.allow_messages(cancellations, result)
    }
  }

  var out = List<Message>()
  servers[id].handle(request, edit out)
  out
}
