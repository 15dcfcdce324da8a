// Runs the desk or a server so that it survives crashes. A node writes each input to its journal,
// and syncs that before it sends anything, even an acknowledgment. After a crash it replays the
// journal. The rules are deterministic, so they send the same messages with the same numbers, which
// the links then drop as repeats. An input that wasn't synced wasn't acknowledged, and comes again.
import ./desk { Desk }
import ./link { Batch, Inbox, Outbox, is_part_of }
import ./news { Item }
import ./protocol { Cluster, Message, ServerId }
import ./server { Server }

pub type Address = desk | server(ServerId)

pub data Packet {
  from: Address,
  to: Address,
  batch: Batch<Message>,
  acknowledged: Size,  // how many messages `from` has had from `to`
}

// All that outlives a crash.
pub type Journal { pub readonly inputs: List<Input> = [] }
pub type Input = published(Item) | received(Address, Message)

pub fn Journal.new() -> Journal { Journal {} }

pub spec fn messages_from(from: Address, inputs: [Input]) -> [Message] {
  last = inputs.last() else return []
  earlier = messages_from(from, inputs[..inputs.size - 1])
  if last is :received(sender, message) and sender == from { earlier + [message] } else { earlier }
}

pub type Node {
  address: Address,
  pub readonly role: Role,
  pub readonly journal: Journal = Journal {},
  pub readonly unsynced: Size = 0,  // how many of the journal's last inputs a crash could lose
  links: Map<Address, Link> = Map(),
}
  claim @unsynced <= @journal.inputs.size

  // An input that has been synced stays so.
  claim every method { (old self).synced().is_prefix_of(@synced()) }

spec fn Node.synced(self) -> [Input] { @journal.inputs[..@journal.inputs.size - @unsynced] }

pub type Role = desk(Desk) | server(Server)

type Link {
  outbox: Outbox<Message> = Outbox.new(),
  inbox: Inbox<Message> = Inbox.new(),
  owes_acknowledgment: Bool = false,
}

spec fn Node.delivered_from(self, from: Address) -> Int {
  if @links.get(from) is some(link) { link.inbox.delivered } else { 0 }
}

// The journal has the start of what `from` has sent, in order, and the link carries on from there.
pub spec fn Node.follows(self, from: Address, sent: [Message]) -> Bool {
  @delivered_from(from) <= sent.size
    and identical(messages_from(from, @journal.inputs), sent[..@delivered_from(from)])
    and @inbox_follows(from, sent)
}

// Both nodes have had the same messages from their links.
spec fn Node.has_inboxes_of(self, other: Node) -> Bool {
  every from: Address {
    @delivered_from(from) == other.delivered_from(from) and every sent: List<Message> {
      @inbox_follows(from, sent) == other.inbox_follows(from, sent)
    }
  }
}

spec fn Node.inbox_follows(self, from: Address, sent: [Message]) -> Bool {
  if @links.get(from) is some(link) { link.inbox.follows(sent) }
}

// Starts a node, or restarts one from what's in its journal.
pub fn Node.start(address: Address, cluster: Cluster, take journal: Journal) -> Node {
  claim identical(result.journal, old journal) and result.unsynced == 0
  claim every from: Address, sent: List<Message> {
    if messages_from(from, (old journal).inputs).is_prefix_of(sent) { result.follows(from, sent) }
  }

  role: Role = match address {
    :desk => :desk(Desk(cluster))
    :server(id) => :server(Server(id, cluster))
  }

  var node = Node { address, role }
  for at, input in journal.inputs {
    invariant every from: Address {
      node.delivered_from(from) == messages_from(from, journal.inputs[..at]).size
    }

    invariant every from: Address, sent: List<Message> { node.inbox_follows(from, sent) }

    if input is :received(from, _) {
      edit link = node.links.get_or_insert(from, Link {})
      link.inbox = Inbox.new(link.inbox.delivered + 1)
    }

    node.apply(input)
  }

  node.journal = journal
  node
}

// Loses the node's memory, and the last `lost` inputs in its journal.
pub fn Node.crash(take self, lost: Size) -> Journal {
  require lost <= @unsynced
  claim (old self).synced().is_prefix_of(result.inputs)
  claim identical(result.inputs, (old @journal.inputs)[..old @journal.inputs.size - lost])
  claim every from: Address, sent: List<Message> {
    if (old self).follows(from, sent) { messages_from(from, result.inputs).is_prefix_of(sent) }
  } by {
    fewer_inputs(from, old @journal.inputs, result.inputs.size)
  }

  @journal.inputs.truncate(@journal.inputs.size - lost)
  @journal
}

proof fn fewer_inputs(from: Address, inputs: [Input], kept: Size) {
  require kept <= inputs.size
  claim messages_from(from, inputs[..kept]).is_prefix_of(messages_from(from, inputs))

  if kept < inputs.size { fewer_inputs(from, inputs[..inputs.size - 1], kept) }
}

// Gives the desk the feed's next item.
pub fn Node.publish(edit self, item: Item) {
  claim identical(@journal.inputs, old @journal.inputs + [:published(item)])
  claim every from: Address, sent: List<Message> {
    if (old self).follows(from, sent) { @follows(from, sent) }
  }

  @record(:published(item))
}

pub fn Node.receive(edit self, packet: Packet) {
  // However packets are repeated or reordered, each message is journaled once, in its turn.
  claim every from: Address, sent: List<Message> {
    if (old self).follows(from, sent) and (from != packet.from or is_part_of(packet.batch, sent)) {
      @follows(from, sent)
    }
  }

  edit link = @links.get_or_insert(packet.from, Link {})
  link.outbox.acknowledge(packet.acknowledged)
  link.inbox.accept(packet.batch)

  // A repeat is acknowledged too, since it may mean that the first acknowledgment was lost.
  if not packet.batch.messages.is_empty() { link.owes_acknowledgment = true }
  while @links[packet.from].inbox.next() is some(message) {
    invariant every from: Address, sent: List<Message> {
      if (old self).follows(from, sent)
          and (from != packet.from or is_part_of(packet.batch, sent)) {
        @follows(from, sent)
      }
    }

    @record(:received(packet.from, message))
  }
}

// Syncs the journal, and returns the packets that were waiting for that.
pub fn Node.sync(edit self) -> List<Packet> {
  claim every from: Address, sent: List<Message> {
    if (old self).follows(from, sent) { @follows(from, sent) }
  }

  // It acknowledges just what's in the journal, and no crash can now lose that.
  claim @unsynced == 0 and identical(@journal, old @journal)
  claim every packet in result {
    every sent: List<Message> {
      if (old self).follows(packet.to, sent) {
        packet.acknowledged == messages_from(packet.to, @journal.inputs).size
      }
    }
  }

  @unsynced = 0
  var packets = List<Packet>()
  for to, edit link in @links {
    batch = link.outbox.next_batch()
    if batch.messages.is_empty() and not link.owes_acknowledgment { continue }
    link.owes_acknowledgment = false
    packets.push(Packet { from: @address, to, batch, acknowledged: link.inbox.delivered })
  }

  packets
}

// While this is true, the node needs a timeout now and then.
pub fn Node.awaits_acknowledgment(self) -> Bool {
  @links.any((_, link) => not link.outbox.is_empty())
}

// Has the next sync send again whatever has waited too long for its acknowledgment.
pub fn Node.time_out(edit self) {
  claim every from: Address, sent: List<Message> {
    if (old self).follows(from, sent) { @follows(from, sent) }
  }

  for _, edit link in @links { link.outbox.time_out() }
}

fn Node.record(edit self, take input: Input) {
  @apply(input)
  @journal.inputs.push(input)
  @unsynced += 1
}

// A message to this node itself is handled at once. It isn't journaled, as a replay makes it again.
fn Node.apply(edit self, input: Input) {
  claim @has_inboxes_of(old self)

  var outgoing = Deque.of(match input {
    :published(item) => @role.publish(item)
    :received(_, message) => @role.handle(message)
  })

  while outgoing.pop_front() is some(message) {
    to = destination(message)
    if to == @address {
      for reply in @role.handle(message) { outgoing.push_back(reply) }
    } else {
      @links.get_or_insert(to, Link {}).outbox.push(message)
    }
  }
}

fn Role.publish(edit self, item: Item) -> List<Message> {
  :desk(desk) = edit self else panic("only the desk is given the feed")
  desk.publish(item)
}

fn Role.handle(edit self, message: Message) -> List<Message> {
  var out = List<Message>()
  match message {
    :to_desk(report) => {
      :desk(desk) = edit self else panic("a message for the desk reached a server")
      desk.handle(report, edit out)
    }
    :to_server(_, request) => {
      :server(server) = edit self else panic("a message for a server reached the desk")
      server.handle(request, edit out)
    }
  }

  out
}

fn destination(message: Message) -> Address {
  match message {
    :to_desk(_) => :desk
    :to_server(id, _) => :server(id)
  }
}
