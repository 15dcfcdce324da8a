import ./network { Traffic }
import ./simulation { Crash }

test "the verdict names each search that differs from a single server" {
  expect verdict([Difference { search: "amal", expected: [1, 3] }]) == """
    WRONG: these searches differ from a single server
      search  expected
      amal    1 3

    """
}

test "each fault is shown under its own heading" {
  run = Run {
    outcome: Outcome {},
    crashes: [Crash { node: :server(0), at: 2, down_for: 3, inputs_lost: 4, inputs_replayed: 5 }],
    traffic: Traffic { sent: 9, lost: 8, duplicated: 7 },
    settled_at: 6,
  }

  expect crashes_section(run) + packets_section(run) == """
    Crashes
      tick  node      ticks down  inputs lost  inputs replayed
      2     server 1  3           4            5
    Packets
      9 sent, 8 lost and 7 duplicated, settled by tick 6

    """
}
