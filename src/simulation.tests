import ./model { World, busy_world }
import ./network { Delay, Percent }

type CrashCount = u16 where it <= 20

fn faults_of(
  seed: Int,
  loss: Percent,
  duplicates: Percent,
  max_delay: Delay,
  crashes: u16,
) -> Faults {
  Faults { seed, packets: PacketFaults { loss, duplicates, max_delay }, crashes }
}

fn run_world(world: World, faults: Faults) -> Run {
  run(world.feed().items, world.cluster(), faults)
}

test "no faults change the model's matches, moves or comparisons" (
  world: World,
  seed: Int,
  packets: PacketFaults,
  crashes: CrashCount,
) {
  expect run_world(world, Faults { seed, packets, crashes }).outcome == world.expected()
}

test "no faults change the model's outcome on a long feed, where crashes interrupt moves" {
  seed = each(0..25)
  world = busy_world(seed)
  faults = faults_of(seed, each(0, 30, 90), 20, each(1, 10), 25)
  expect run_world(world, faults).outcome == world.expected()
}

// This compares two runs, so it doesn't rely on the model.
test "a cancellation ends its own search's matches and moves, and changes no other's" {
  seed = each(0..6)
  world = busy_world(seed)
  feed = world.feed()
  faults = faults_of(seed, 30, 20, 10, 10)
  cancelled = run_world(world, faults).outcome
  expect feed.cancellations.size >= 3
  for name, cancellation in feed.cancellations {
    others = feed.items.filter(item => not (item is :cancellation(it) and it.search.name == name))
    kept = run(others, world.cluster(), faults).outcome
    for search, _ in feed.searches {
      expect cancelled.matches_of(search)
        == kept.matches_of(search).filter(story => search != name or story <= cancellation.after)
    }

    expect cancelled.first_words == kept.first_words
    expect cancelled.moves == kept.moves.filter(
      move => move.alternative.search != name or move.after <= cancellation.after
    )
  }
}

test "the faults that were asked for happen" {
  result = run_world(busy_world(1), faults_of(1, 20, 20, 2, 30))
  expect result.crashes.size == 30
  expect result.crashes.any(crash => crash.node == :desk and crash.inputs_lost > 0)
  expect result.crashes.any(crash => crash.node != :desk and crash.inputs_lost > 0)
  expect result.traffic.lost > 0 and result.traffic.duplicated > 0
}

test "messages settle after the network has lost every packet" {
  world = busy_world(2)
  expect run_world(world, faults_of(2, 100, 0, 5, 3)).outcome == world.expected()
}

test "a seed repeats its run, and another seed gives another" {
  world = busy_world(3)
  first = run_world(world, faults_of(1, 20, 20, 5, 4))
  expect run_world(world, faults_of(1, 20, 20, 5, 4)) == first
  expect run_world(world, faults_of(2, 20, 20, 5, 4)).crashes != first.crashes
}

// Faults never change the outcome, so the tests above would pass if none happened. Those below
// watch each event, and hold the run's report to what they saw.

// Runs a long feed, and shows `watch` each event, with its node before and after, if that's up.
fn watch_run(faults: Faults, watch: fn(Event, Node?, Node?)) -> Run {
  world = busy_world(faults.seed)
  items = world.feed().items
  var simulation = Simulation(items, world.cluster(), faults)
  while simulation.events.pop(is_earlier) is some(event) {
    before = simulation.node_at(event.node)
    simulation.handle(event)
    watch(event, before, simulation.node_at(event.node))
  }

  result = simulation.finish()
  expect result == run(items, world.cluster(), faults)
  result
}

fn Simulation.node_at(self, address: Address) -> Node? {
  if @machines[address] is :up(node) { node } else { none }
}

test "each copy of a packet that isn't lost reaches its node" {
  var arrivals = 0
  result = watch_run(faults_of(1, each(0, 30), each(0, 30, 100), 4, 0), (event, before, after) => {
    :arrival(packet) = event.happening else return
    var expected = before else panic("no node crashes"), actual = after else panic("nor now")
    expected.receive(packet)
    expect packet.to == event.node and actual.sync() == expected.sync()
    arrivals += 1
  })

  expect arrivals == result.traffic.sent - result.traffic.lost + result.traffic.duplicated
}

test "packets overtake each other, unless they all take one tick" {
  max_delay = each(1, 10)
  var last_sent = Map<(Address, Address), Int>(), overtaken = 0
  _ = watch_run(faults_of(1, 0, 0, max_delay, 0), (event, _, _) => {
    :arrival(packet) = event.happening else return
    edit newest = last_sent.get_or_insert((packet.from, packet.to), 0)
    if event.order < newest { overtaken += 1 } else { newest = event.order }
  })

  expect (overtaken > 0) == (max_delay > 1)
}

test "each crash that's listed stops its node for that long, and loses those inputs" {
  var seen = List<Crash>(), stopped = Map<Address, (Int, Node)>()
  result = watch_run(faults_of(each(1, 2), 20, 20, 2, 30), (event, before, after) => {
    if before is some(node) and after is none { stopped[event.node] = (event.at, node) }
    if before is none and after is some(restarted) {
      (at, node) = stopped.swap_remove(event.node) else panic("it never stopped")
      inputs_replayed = restarted.journal.inputs.size
      inputs_lost = node.journal.inputs.size - inputs_replayed
      expect 0 <= inputs_lost <= node.unsynced
      down_for = event.at - at
      seen.push(Crash { node: event.node, at, down_for, inputs_lost, inputs_replayed })
    }
  })

  expect seen.size == 30 and seen.all(crash => result.crashes.has(crash))
  expect seen.any(crash => crash.node == :desk and crash.inputs_lost > 0)
  expect seen.any(crash => crash.node != :desk and crash.inputs_lost > 0)
}
