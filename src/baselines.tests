import ./alternative { AlternativeId }
import ./filing { Policy }
import ./model { World }
import ./network { PacketFaults }
import ./protocol { Cluster }
import ./simulation { Faults }

test "the count without moves is that of a run in which no word gets hot" (world: World) {
  cluster = world.cluster()
  never_hot = Cluster { ..cluster, policy: Policy { ..cluster.policy, hot: 1000 } }
  calm = Faults {
    seed: 1,
    packets: PacketFaults { loss: 0, duplicates: 0, max_delay: 1 },
    crashes: 0,
  }

  expect without_moves(world.feed(), world.expected())
    == simulation.run(world.feed().items, never_hot, calm).outcome.comparisons.sum()
}

test "a single server compares each alternative with each later story, even a repeated one" {
  parsed =
    feed.parse("story: a\nsearch amal: a OR (a OR b) c OR a\nstory: a\nsearch omar: b\nstory: b")
  expect on_single_server(parsed) == 4 * 2 + 1
}

test "both baselines count only the stories between saving and cancelling" {
  parsed = feed.parse("""
    story: a b
    search amal: a OR b
    search omar: a
    cancel: omar
    story: a
    story: c
    cancel: amal
    story: a b
    """)

  first_words: Map<AlternativeId, Word> = Map.of_pairs([
    (AlternativeId { search: "amal", index: 0 }, "a"),
    (AlternativeId { search: "amal", index: 1 }, "b"),
    (AlternativeId { search: "omar", index: 0 }, "a"),
  ])

  expect on_single_server(parsed) == 2 * 2
  expect without_moves(parsed, Outcome { first_words }) == 1
}
