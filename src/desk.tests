// The desk and the servers together, with messages that are never lost but take turns at random.
// This driver delivers them as real links do, in order between each pair of nodes, and publishes
// more slowly as more routes get busy. It uses no Newsroom, so it checks the rules apart from the
// model that the proofs are about. newsroom.tests checks that model.
import random
import ./feed
import ./filing { Policy }
import ./model { World, busy_world }
import ./outcome { Outcome }
import ./server { Server }

const desk_id = -1

// The messages on their way from one node to another, in order.
type Queues { by_route: Map<(Int, Int), Deque<Message>> = Map() }

fn Queues.send(edit self, from: Int, messages: [Message]) {
  for message in messages {
    to = if message is :to_server(id, _) { id } else { desk_id }
    @by_route.get_or_insert((from, to), Deque()).push_back(message)
  }
}

fn run_in_random_order(world: World, seed: Int) -> Outcome {
  items = world.feed().items
  var rng = random.new(seed), desk = Desk(world.cluster()), queues = Queues {}
  var servers = List.filled_by(world.servers, id => Server(id, world.cluster()))
  while desk.items_published < items.size or not queues.by_route.is_empty() {
    choice = rng.below(queues.by_route.size + 1)
    if choice == queues.by_route.size {
      if items.get(desk.items_published) is some(item) { queues.send(desk_id, desk.publish(item)) }
      continue
    }

    route = queues.by_route.key_at(choice)
    message = queues.by_route[route].pop_front() else panic("an empty queue is removed")
    if queues.by_route[route].is_empty() { queues.by_route.swap_remove(route) }
    var out = List<Message>()
    match message {
      :to_server(id, request) => servers[id].handle(request, edit out)
      :to_desk(report) => desk.handle(report, edit out)
    }

    queues.send(route.1, out)
  }

  Outcome(desk, servers.map(server => server.comparisons))
}

test "a story goes to the servers for its words, once each" {
  cluster = Cluster { servers: 1000, policy: Policy { window: 5, hot: 2 } }
  var desk = Desk(cluster)
  story = feed.parse("story: Rain, rain and مطر").stories[0]
  expect desk.publish(:story(story))
    == ["rain", "and", "مطر"].map(word => Message.to_server(cluster.home_of(word), :story(story)))
}

test "a cancellation goes to the servers for every required word, once each" {
  cluster = Cluster { servers: 1000, policy: Policy { window: 5, hot: 2 } }
  var desk = Desk(cluster)
  parsed = feed.parse("search amal: (port OR dock) strike -wine\ncancel: amal")
  cancellation = parsed.cancellations["amal"]
  expect desk.publish(:cancellation(cancellation)) == ["port", "strike", "dock"].map(word => {
    Message.to_server(cluster.home_of(word), :cancellation(cancellation))
  })
}

test "any order of messages gives the model's outcome" (world: World, seed: Int) {
  expect run_in_random_order(world, seed) == world.expected()
}

test "any order of messages gives the model's outcome on a long feed with many moves" {
  seed = each(0..40)
  world = busy_world(seed)
  expect world.expected().moves.size >= 10
  expect run_in_random_order(world, seed) == world.expected()
}
