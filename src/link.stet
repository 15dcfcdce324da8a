// One direction of a reliable link, over a network that loses, repeats and reorders packets.
// Messages are numbered from 0. The sender keeps each until it's acknowledged, and the receiver
// delivers them in order, once each.

// This keeps a resend cheap when a long backlog has built up for a node that's down.
const max_in_flight = 256

// A run of messages, of which the first has the number `first`.
pub data Batch<T> { first: Size, messages: List<T> }

// Each of the batch's messages is the one that has its number in `stream`.
pub spec fn is_part_of<T>(batch: Batch<T>, stream: [T]) -> Bool {
  batch.first + batch.messages.size <= stream.size
    and every i in 0..batch.messages.size { identical(batch.messages[i], stream[batch.first + i]) }
}

pub type Outbox<T> {
  pub readonly stream: ProofOnly<List<T>>,  // every message that has been pushed
  pub readonly acknowledged: Size = 0,
  pending: Deque<T> = Deque(),
  in_flight: Size = 0,       // how many of `pending` have been sent
  due_by_timeout: Size = 0,  // what `acknowledged` should reach by the next timeout
}
  // A message is kept until it's acknowledged.
  claim @acknowledged + @pending.size == @stream.size
  claim @in_flight <= @pending.size
  claim every i in 0..@pending.size { identical(@pending[i], @stream[@acknowledged + i]) }

pub fn Outbox.new<T: Copy + Owned>() -> Outbox<T> { Outbox { stream: proof_only([]) } }

pub fn Outbox.is_empty(self) -> Bool { @pending.is_empty() }

pub fn Outbox.push<T: Copy>(edit self, take message: T) {
  claim identical(@stream, old @stream + [old message])

  @stream = proof_only(@stream + [message])
  @pending.push_back(message)
}

// Records that the receiver has the first `count` messages. An older count changes nothing.
pub fn Outbox.acknowledge(edit self, count: Size) {
  claim identical(@stream, old @stream) and @acknowledged == max(old @acknowledged, count)

  while @acknowledged < count {
    _ = @pending.pop_front() else panic("only a message that was pushed is acknowledged")
    @acknowledged += 1
    if @in_flight > 0 { @in_flight -= 1 }  // It's 0 if a timeout or a restart came in between.
  }
}

// Returns the messages to send now, which may be none.
pub fn Outbox.next_batch<T: Copy>(edit self) -> Batch<T> {
  claim identical(@stream, old @stream) and is_part_of(result, @stream)

  var batch = Batch<T> { first: @acknowledged + @in_flight, messages: [] }
  while @in_flight < min(@pending.size, max_in_flight) {
    batch.messages.push(@pending[@in_flight])
    @in_flight += 1
  }

  batch
}

// Starts again from the oldest message, if it was already in flight at the previous timeout.
pub fn Outbox.time_out(edit self) {
  claim identical(@stream, old @stream)

  is_overdue = @acknowledged < @due_by_timeout
  @due_by_timeout = @acknowledged + @in_flight
  if is_overdue { @in_flight = 0 }
}

pub type Inbox<T> {
  pub readonly delivered: Size = 0,
  waiting: Map<Int, T> = Map(),  // by number
}

// All that the inbox holds came from `stream`.
pub spec fn Inbox.follows<T>(self, stream: [T]) -> Bool {
  every number, message in @waiting {
    0 <= number < stream.size and identical(message, stream[number])
  }
}

// Returns an inbox that carries on after the first `delivered` messages.
pub fn Inbox.new<T: Owned>(delivered: Size = 0) -> Inbox<T> {
  claim result.delivered == delivered and every stream: List<T> { result.follows(stream) }

  Inbox { delivered }
}

pub fn Inbox.accept<T: Copy + Owned>(edit self, batch: Batch<T>) {
  claim @delivered == old @delivered
  claim every stream: List<T> {
    if (old self).follows(stream) and is_part_of(batch, stream) { @follows(stream) }
  }

  for i, message in batch.messages {
    if batch.first + i >= @delivered { @waiting[batch.first + i] = message }
  }
}

// Returns the stream's next message, if it has arrived.
pub fn Inbox.next<T>(edit self) -> T? {
  claim @delivered == old @delivered + if result is none { 0 } else { 1 }
  claim every stream: List<T> {
    if (old self).follows(stream) {
      @follows(stream) and if result is some(message) { identical(message, stream[old @delivered]) }
    }
  }

  message = try @waiting.swap_remove(@delivered)
  @delivered += 1
  message
}
