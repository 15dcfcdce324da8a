// The claims would also hold of a newsroom that panicked or never settled. These show that it
// works, which the driver in desk.tests can't, since that uses no Newsroom. This one also tries
// orders that no link gives, since the proofs let a server's messages to one node overtake each
// other.
import random
import ./model { World, busy_world }

fn settle_in_random_order(world: World, seed: Int) -> Outcome {
  var rng = random.new(seed), room = Newsroom(world.feed(), world.cluster())
  while not room.has_settled() {
    match rng.below(4) {
      0 => if room.desk.items_published < room.feed.items.size { room.publish_next() }
      1 => room.deliver_from_desk(rng.below(room.servers.size))
      else => if not room.from_servers.is_empty() {
        room.deliver_from_servers(rng.below(room.from_servers.size))
      }
    }
  }

  room.outcome()
}

test "a newsroom settles, with the model's outcome" (world: World, seed: Int) {
  expect settle_in_random_order(world, seed) == world.expected()
}

test "a newsroom settles with the model's outcome on a long feed with many moves" {
  seed = each(0..10)
  expect settle_in_random_order(busy_world(seed), seed) == busy_world(seed).expected()
}
