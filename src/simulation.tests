import ./model { World, busy_world }
import ./network { Delay, Percent }

type CrashCount = u16 where it <= 20

fn faults_of(
  seed: Int,
  loss: Percent,
  duplicates: Percent,
  max_delay: Delay,
  crashes: u16,
) -> Faults {
  Faults { seed, packets: PacketFaults { loss, duplicates, max_delay }, crashes }
}

fn run_world(world: World, faults: Faults) -> Run {
  run(world.feed().items, world.cluster(), faults)
}

test "no faults change the model's matches, moves or comparisons" (
  world: World,
  seed: Int,
  packets: PacketFaults,
  crashes: CrashCount,
) {
  expect run_world(world, Faults { seed, packets, crashes }).outcome == world.expected()
}

test "nor do they on a long feed, where crashes interrupt moves" {
  seed = each(0..25)
  world = busy_world(seed)
  faults = faults_of(seed, each(0, 30, 90), 20, each(1, 10), 25)
  expect run_world(world, faults).outcome == world.expected()
}

test "the faults that were asked for happen" {
  result = run_world(busy_world(1), faults_of(1, 20, 20, 2, 30))
  expect result.crashes.size == 30
  expect result.crashes.any(crash => crash.node == :desk and crash.inputs_lost > 0)
  expect result.crashes.any(crash => crash.node != :desk and crash.inputs_lost > 0)
  expect result.traffic.lost > 0 and result.traffic.duplicated > 0
}

test "messages settle after the network has lost every packet" {
  world = busy_world(2)
  expect run_world(world, faults_of(2, 100, 0, 5, 3)).outcome == world.expected()
}

test "a seed repeats its run, and another seed gives another" {
  world = busy_world(3)
  first = run_world(world, faults_of(1, 20, 20, 5, 4))
  expect run_world(world, faults_of(1, 20, 20, 5, 4)) == first
  expect run_world(world, faults_of(2, 20, 20, 5, 4)).crashes != first.crashes
}
