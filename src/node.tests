import ./feed
import ./fixtures { amal, one_server }

// Returns a desk that has sent a search and a story that matches, and the packet that holds both.
fn desk_and_packet() -> (Node, Packet) {
  var desk = Node.start(:desk, one_server, Journal())
  for item in feed.parse("search amal: rain\nstory: Rain").items { desk.publish(item) }
  [packet] = desk.sync() else panic("expected one packet")
  (desk, packet)
}

fn Node.restarted(self, lost: Size) -> Node { Node.start(@address, one_server, @crash(lost)) }

fn Node.exchange(edit self, packet: Packet) -> Packet {
  @receive(packet)
  [reply] = @sync() else panic("expected one reply")
  reply
}

test "a server reports a match, and acknowledges what it was sent" {
  (_, packet) = desk_and_packet()
  var server = Node.start(:server(0), one_server, Journal())
  reply = server.exchange(packet)
  expect reply.acknowledged == 2
  expect reply.batch.messages == [:to_desk(:filed(amal, "rain")), :to_desk(:matched("amal", 1))]
}

test "a server that crashes before its sync does the same when it's sent the packet again" {
  (_, packet) = desk_and_packet()
  var steady = Node.start(:server(0), one_server, Journal()), crashing = copy steady
  crashing.receive(packet)
  crashing = crashing.restarted(each(0, 1, 2))
  expect crashing.exchange(packet) == steady.exchange(packet)
}

test "a match that's sent again after a crash is only recorded once" {
  (first_desk, packet) = desk_and_packet()
  var desk = first_desk, server = Node.start(:server(0), one_server, Journal())
  _ = desk.exchange(server.exchange(packet))
  server = server.restarted(0)
  if each(false, true) { desk = desk.restarted(0) }

  [repeat] = server.sync() else panic("expected the reports again")
  server.receive(desk.exchange(repeat))
  expect desk.role is :desk(state) and state.matches["amal"] == [1]
  expect not server.awaits_acknowledgment() and not desk.awaits_acknowledgment()
}

test "a packet that was lost is sent again" {
  (first_desk, packet) = desk_and_packet()
  var desk = first_desk
  expect desk.awaits_acknowledgment() and desk.sync().is_empty()
  desk.time_out()
  desk.time_out()
  expect desk.sync() == [packet]
}
