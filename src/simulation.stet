// Runs the desk and the servers on a simulated network, crashes them at random, and carries on
// until messages have settled. The same feed, cluster and faults always give the same run.
import random
import ./network { Network, PacketFaults, Traffic }
import ./news { Item }
import ./node { Address, Journal, Node, Packet }
import ./outcome { Outcome }
import ./protocol { Cluster }

const sync_ticks = 3  // How long an input waits to be synced, during which a crash may lose it.

pub data Faults { seed: Int, packets: PacketFaults, crashes: u16 }

pub data Crash { node: Address, at: Int, down_for: Int, inputs_lost: Int, inputs_replayed: Int }
pub data Run { outcome: Outcome, crashes: List<Crash>, traffic: Traffic, settled_at: Int }

type Machine = up(Node) | down(Journal, crashes_postponed: Int)
type Timer = publish | sync | timeout
type Happening = timer(Timer) | arrival(Packet) | crashes(count: Int) | restart
type Event { at: Int, order: Int, node: Address, happening: Happening }

type Simulation {
  items: [Item],
  cluster: Cluster,
  round_trip: Int,  // the longest that a packet and its acknowledgment can take
  network: Network,
  rng: random.Rng,
  machines: Map<Address, Machine> = Map(),
  now: Int = 0,
  events: Heap<Event> = Heap(),
  events_scheduled: Int = 0,
  running_timers: Set<(Address, Timer)> = Set(),
  crashes: List<Crash> = [],
}

// The desk publishes one item in each tick.
pub fn run(items: [Item], cluster: Cluster, faults: Faults) -> Run {
  // Nothing here tidies the outcome, which is what gets checked.
  claim last Outcome.new(_, _) returned outcome and identical(outcome, result.outcome)

  var simulation = Simulation(items, cluster, faults)

  // A node with an unacknowledged message has a timer running, so no events means no more work.
  while simulation.events.pop(is_earlier) is some(event) { simulation.handle(event) }
  simulation.finish()
}

fn Simulation.new(items: [Item], cluster: Cluster, faults: Faults) -> Simulation {
  round_trip = 2 * (faults.packets.max_delay + sync_ticks)
  network = Network(faults.packets, items.size + 100 * round_trip, random.stream(faults.seed, 0))
  rng = random.stream(faults.seed, 1)
  var simulation = Simulation { items, cluster, round_trip, network, rng }
  simulation.start(:desk, Journal())
  for id in 0..cluster.servers { simulation.start(:server(id), Journal()) }
  simulation.plan_crashes(faults.crashes)
  simulation
}

fn Simulation.finish(take self) -> Run {
  Run { outcome: @outcome(), crashes: @crashes, traffic: @network.traffic, settled_at: @now }
}

// Crashes go on for a while after the feed ends, to catch the last moves too.
fn Simulation.plan_crashes(edit self, count: Int) {
  for _ in 0..count {
    victim = copy @machines.key_at(@rng.below(@machines.size))
    @schedule(@rng.between(1, @items.size + 4 * @round_trip), victim, :crashes(1))
  }
}

fn Simulation.handle(edit self, take event: Event) {
  @now = event.at
  match event.happening {
    :timer(timer) => @fire(event.node, timer)
    :arrival(packet) => if edit @machines[event.node] is :up(node) {
      node.receive(packet)
      @set_timer(event.node, :sync)
    }
    :crashes(count) => @crash(event.node, count)
    :restart => @restart(event.node)
  }
}

fn Simulation.fire(edit self, address: Address, timer: Timer) {
  @running_timers.swap_remove((address, timer))
  :up(node) = edit @machines[address] else return
  match timer {
    :publish => if node.role is :desk(desk) and desk.items_published < @items.size {
      node.publish(@items[desk.items_published])
      @set_timer(address, :sync)
      @set_timer(address, :publish)
    }
    :sync => {
      packets = node.sync()
      if node.awaits_acknowledgment() { @set_timer(address, :timeout) }
      for packet in packets {
        for delay in @network.carry(@now) { @schedule(delay, packet.to, :arrival(packet)) }
      }
    }
    :timeout => {
      node.time_out()
      @set_timer(address, :sync)
    }
  }
}

// A node that's down can't crash, so all but the first of these wait until it's back.
fn Simulation.crash(edit self, address: Address, count: Int) {
  @machines[address] = match take @remove(address) {
    :down(journal, postponed) => :down(journal, postponed + count)
    :up(node) => {
      inputs_lost = @rng.between(0, node.unsynced)
      journal = node.crash(inputs_lost)
      down_for = @rng.between(1, 2 * @round_trip)
      inputs_replayed = journal.inputs.size
      @crashes.push(Crash { node: address, at: @now, down_for, inputs_lost, inputs_replayed })
      @schedule(down_for, address, :restart)
      :down(journal, count - 1)
    }
  }
}

fn Simulation.restart(edit self, address: Address) {
  :down(journal, postponed) = @remove(address) else panic("only a node that's down restarts")
  @start(address, journal)
  if postponed > 0 {
    @schedule(@rng.between(1, @round_trip), address, :crashes(postponed))
  }
}

fn Simulation.start(edit self, address: Address, take journal: Journal) {
  @machines[address] = :up(Node.start(address, @cluster, journal))
  @set_timer(address, :sync)
  if address == :desk { @set_timer(address, :publish) }
}

fn Simulation.remove(edit self, address: Address) -> Machine {
  @machines.swap_remove(address) else panic("every address has a machine")
}

// Does nothing if the timer is already running.
fn Simulation.set_timer(edit self, address: Address, timer: Timer) {
  if not @running_timers.add((address, timer)) { return }
  delay = match timer {
    :publish => 1
    :sync => sync_ticks
    :timeout => @round_trip
  }

  @schedule(delay, address, :timer(timer))
}

fn Simulation.schedule(edit self, delay: Int, node: Address, take happening: Happening) {
  @events.push(Event { at: @now + delay, order: @events_scheduled, node, happening }, is_earlier)
  @events_scheduled += 1
}

fn is_earlier(a: Event, b: Event) -> Bool { (a.at, a.order) < (b.at, b.order) }

fn Simulation.outcome(self) -> Outcome {
  comparisons = List.filled_by(@cluster.servers, id => {
    :up(Node { role: :server(server), .. }) = @machines[:server(id)] else panic("a server is down")
    server.comparisons
  })

  :up(Node { role: :desk(desk), .. }) = @machines[:desk] else panic("the desk is down")
  Outcome(desk, comparisons)
}
