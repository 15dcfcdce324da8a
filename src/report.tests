import ./network { Traffic }
import ./simulation { Crash }

test "the verdict names each search that differs from a single server" {
  expect verdict([Difference { search: "amal", expected: [1, 3] }]) == """
    WRONG: these searches differ from a single server
      search  expected
      amal    1 3

    """
}

test "each fault is shown under its own heading" {
  run = Run {
    outcome: Outcome {},
    crashes: [Crash { node: :server(0), at: 2, down_for: 3, inputs_lost: 4, inputs_replayed: 5 }],
    traffic: Traffic { sent: 9, lost: 8, duplicated: 7 },
    settled_at: 6,
  }

  expect crashes_section(run) + packets_section(run) == """
    Crashes
      tick  node      ticks down  inputs lost  inputs replayed
      2     server 1  3           4            5
    Packets
      9 sent, 8 lost and 7 duplicated, settled by tick 6

    """
}

// What the report shows for `c` in the middle of a headline.
table as_printed(c: Char) -> Text {
  '\t'                                      => " "
  '\u{61c}' or '\u{200e}' or '\u{200f}'     => ""
  '\u{202a}'..='\u{202e}'                   => ""
  '\u{2066}'..='\u{2069}'                   => ""
  '\u{0}'..='\u{1f}' or '\u{7f}'..='\u{9f}' => "\u{fffd}"
  else                                      => "{c}"
}

test "a headline is printed as it was written, but for its control characters" {
  outcome = Outcome { matches: Map.of_pairs([("amal", [1])]) }
  for code in 0..0x1_0000 {
    c = Char.of(u32(code)) else continue
    if c is '\n'..='\r' | '\u{85}' | '\u{2028}' | '\u{2029}' { continue }  // These break a line.
    expect stories_section(feed.parse("story: a{c}{c}b"), outcome).lines()[2]
      == "  1      a{as_printed(c).repeat(2)}b"
  }
}
