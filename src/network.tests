fn network_with(loss: Percent, duplicates: Percent) -> Network {
  Network(PacketFaults { loss, duplicates, max_delay: 3 }, 1000, random.new(1))
}

test "without faults, each packet arrives once, after any delay up to the limit" {
  var network = network_with(0, 0), delays = List<Int>()
  for now in 0..100 { delays.append(network.carry(now)) }
  expect delays.size == 100 and Set.of(delays) == Set.of([1, 2, 3])
}

test "a network that loses everything heals" {
  var network = network_with(100, 100)
  expect network.carry(999).is_empty()
  expect network.carry(1000).size == 2
  expect network.traffic == Traffic { sent: 2, lost: 1, duplicated: 1 }
}

test "packets are lost and duplicated at about the rates that were asked for" {
  var network = network_with(20, 50)
  for _ in 0..10_000 { _ = network.carry(0) }
  expect 1800 < network.traffic.lost < 2200 and 3800 < network.traffic.duplicated < 4200
}

test "the two copies of a packet needn't arrive together" {
  var network = network_with(0, 100), pairs = Set<List<Int>>()
  for now in 0..100 { pairs.add(network.carry(now)) }
  expect pairs.size == 9
}
