fn drain(edit inbox: Inbox<Int>) -> List<Int> {
  var messages = List<Int>()
  while inbox.next() is some(message) { messages.push(message) }
  messages
}

fn outbox_of(count: Size) -> Outbox<Int> {
  var outbox = Outbox.new<Int>()
  for message in 0..count { outbox.push(message) }
  outbox
}

test "an early batch waits, and a repeated one is ignored" {
  var inbox = Inbox.new<Int>()
  inbox.accept(Batch { first: 2, messages: [12] })
  expect drain(edit inbox).is_empty()
  inbox.accept(Batch { first: 0, messages: [10, 11] })
  expect drain(edit inbox) == [10, 11, 12]
  inbox.accept(Batch { first: 1, messages: [11, 12, 13] })
  expect drain(edit inbox) == [13]
  expect inbox.waiting.is_empty()
}

test "a message is sent again only after a whole timeout without an acknowledgment" {
  var outbox = outbox_of(3)
  expect outbox.next_batch() == Batch { first: 0, messages: [0, 1, 2] }
  outbox.time_out()
  expect outbox.next_batch().messages.is_empty()
  outbox.acknowledge(1)
  outbox.time_out()
  expect outbox.next_batch() == Batch { first: 1, messages: [1, 2] }
}

test "a backlog is sent a part at a time" {
  var outbox = outbox_of(300)
  expect outbox.next_batch().messages.size == 256
  expect outbox.next_batch().messages.is_empty()
  outbox.acknowledge(2)
  expect outbox.next_batch() == Batch { first: 256, messages: [256, 257] }
}

// Any batch or acknowledgment that was ever sent may arrive, any number of times.
type Step = push | send | time_out | deliver(u8) | acknowledge(u8) | restart_receiver

// Takes the steps, and then one fault-free round for each batch that the backlog could fill.
fn expect_all_delivered(steps: [Step]) {
  var outbox = Outbox.new<Int>(), inbox = Inbox.new<Int>(), pushed = 0, received = List<Int>()
  var batches = [outbox.next_batch()] + List<Batch<Int>>(), counts: List<Size> = [0]
  calm: List<Step> = [:time_out, :time_out, :send, :deliver(0), :acknowledge(0)]
  rounds = steps.count(step => step == :push).ceil_div(max_in_flight)
  for step in steps + List.filled(rounds, calm).flat_map(round => round) {
    match step {
      :push => {
        outbox.push(pushed)
        pushed += 1
      }
      :send => batches.insert(0, outbox.next_batch())
      :time_out => outbox.time_out()
      :deliver(age) => {
        inbox.accept(batches[Int(age) % batches.size])
        received.append(drain(edit inbox))
        counts.insert(0, inbox.delivered)
      }
      :acknowledge(age) => outbox.acknowledge(counts[Int(age) % counts.size])
      :restart_receiver => inbox = Inbox.new<Int>(inbox.delivered)
    }
  }

  expect received == List.filled_by(pushed, number => number)
  expect outbox.is_empty()
}

test "whatever the network does, every message is delivered once and in order" (steps: List<Step>) {
  expect_all_delivered(steps)
}

test "a backlog that takes two batches is delivered once and in order" {
  expect_all_delivered(List.filled(257, Step.push))
}
