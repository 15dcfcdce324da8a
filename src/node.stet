// Runs the desk or a server so that it survives crashes. A node writes each input to its journal,
// and syncs that before it sends anything, even an acknowledgment. After a crash it replays the
// journal. The rules are deterministic, so they send the same messages with the same numbers, which
// the links then drop as repeats. An input that wasn't synced wasn't acknowledged, and comes again.
import ./desk { Desk }
import ./link { Batch, Inbox, Outbox }
import ./news { Item }
import ./protocol { Cluster, Message, ServerId }
import ./server { Server }

pub type Address = desk | server(ServerId)

pub data Packet {
  from: Address,
  to: Address,
  batch: Batch<Message>,
  acknowledged: Size,  // how many messages `from` has had from `to`
}

// All that outlives a crash.
pub type Journal { pub readonly inputs: List<Input> = [] }
pub type Input = published(Item) | received(Address, Message)

pub fn Journal.new() -> Journal { Journal {} }

pub type Node {
  address: Address,
  pub readonly role: Role,
  pub readonly journal: Journal = Journal {},
  pub readonly unsynced: Size = 0,  // how many of the journal's last inputs a crash could lose
  links: Map<Address, Link> = Map(),
}

pub type Role = desk(Desk) | server(Server)

type Link {
  outbox: Outbox<Message> = Outbox.new(),
  inbox: Inbox<Message> = Inbox.new(),
  owes_acknowledgment: Bool = false,
}

// Starts a node, or restarts one from what's in its journal.
pub fn Node.start(address: Address, cluster: Cluster, take journal: Journal) -> Node {
  role: Role = match address {
    :desk => :desk(Desk(cluster))
    :server(id) => :server(Server(id, cluster))
  }

  var node = Node { address, role }
  for input in journal.inputs {
    if input is :received(from, _) {
      edit link = node.links.get_or_insert(from, Link {})
      link.inbox = Inbox.new(link.inbox.delivered + 1)
    }

    node.apply(input)
  }

  node.journal = journal
  node
}

// Loses the node's memory, and the last `lost` inputs in its journal.
pub fn Node.crash(take self, lost: Size) -> Journal {
  require lost <= @unsynced
  claim identical(result.inputs, (old @journal.inputs)[..old @journal.inputs.size - lost])

  @journal.inputs.truncate(@journal.inputs.size - lost)
  @journal
}

// Gives the desk the feed's next item.
pub fn Node.publish(edit self, item: Item) { @record(:published(item)) }

pub fn Node.receive(edit self, packet: Packet) {
  edit link = @links.get_or_insert(packet.from, Link {})
  link.outbox.acknowledge(packet.acknowledged)
  link.inbox.accept(packet.batch)

  // A repeat is acknowledged too, since it may mean that the first acknowledgment was lost.
  if not packet.batch.messages.is_empty() { link.owes_acknowledgment = true }
  while @links[packet.from].inbox.next() is some(message) {
    @record(:received(packet.from, message))
  }
}

// Syncs the journal, and returns the packets that were waiting for that.
pub fn Node.sync(edit self) -> List<Packet> {
  @unsynced = 0
  var packets = List<Packet>()
  for to, edit link in @links {
    batch = link.outbox.next_batch()
    if batch.messages.is_empty() and not link.owes_acknowledgment { continue }
    link.owes_acknowledgment = false
    packets.push(Packet { from: @address, to, batch, acknowledged: link.inbox.delivered })
  }

  packets
}

// While this is true, the node needs a timeout now and then.
pub fn Node.awaits_acknowledgment(self) -> Bool {
  @links.any((_, link) => not link.outbox.is_empty())
}

// Has the next sync send again whatever has waited too long for its acknowledgment.
pub fn Node.time_out(edit self) {
  for _, edit link in @links { link.outbox.time_out() }
}

fn Node.record(edit self, take input: Input) {
  @apply(input)
  @journal.inputs.push(input)
  @unsynced += 1
}

// A message to this node itself is handled at once. It isn't journaled, as a replay makes it again.
fn Node.apply(edit self, input: Input) {
  var outgoing = Deque.of(match input {
    :published(item) => @role.publish(item)
    :received(_, message) => @role.handle(message)
  })

  while outgoing.pop_front() is some(message) {
    to = destination(message)
    if to == @address {
      for reply in @role.handle(message) { outgoing.push_back(reply) }
    } else {
      @links.get_or_insert(to, Link {}).outbox.push(message)
    }
  }
}

fn Role.publish(edit self, item: Item) -> List<Message> {
  :desk(desk) = edit self else panic("only the desk is given the feed")
  desk.publish(item)
}

fn Role.handle(edit self, message: Message) -> List<Message> {
  var out = List<Message>()
  match message {
    :to_desk(report) => {
      :desk(desk) = edit self else panic("a message for the desk reached a server")
      desk.handle(report, edit out)
    }
    :to_server(_, request) => {
      :server(server) = edit self else panic("a message for a server reached the desk")
      server.handle(request, edit out)
    }
  }

  out
}

fn destination(message: Message) -> Address {
  match message {
    :to_desk(_) => :desk
    :to_server(id, _) => :server(id)
  }
}
