// What the command says of a feed that it refuses.
import server/scenarios { CommandResult, run_command }
import ../main { with_tool }

// The feed with these lines exits with 2, and prints nothing but the message.
fn expect_refusal(lines: [Str], message: Str) {
  with_tool(() => {
    expect run_command("", input: lines.join("\n"))
      == CommandResult { exit_code: 2, stderr: "refile: {message}\n" }
  })
}

test "a feed that's missing or wrong exits with 2" with scenarios {
  with_tool(() => {
    expect run_command("x")
      == CommandResult { exit_code: 2, stderr: "refile: \"x\": no such file or folder\n" }
    expect run_command("", input: "story: Rain\nsearch amal: -snow\n") == CommandResult {
      exit_code: 2,
      stderr: "refile: line 2: a search must require at least one word\n",
    }
  })
}

test "an unknown line exits with 2, and the message shows each form" with scenarios {
  expect_refusal(
    ["search amal: port", "cancel amal"],
    "line 2: expected `story: HEADLINE`, `search NAME: WORDS` or `cancel: NAME`",
  )
}

test "a line that hides another behind a line break other than LF exits with 2" with scenarios {
  reason = "only LF or CR LF can end a line, but this one has another line break inside it"
  expect_refusal(
    ["search a: storm\r", "story: calm\rcancel: a\r", "story: storm\r", ""],
    "line 2: {reason}",
  )

  expect_refusal(
    ["search a: storm", "story: calm", "# the reader has left\u{2028}cancel: a", "story: storm"],
    "line 3: {reason}",
  )

  expect_refusal(["# Monday\rsearch a: storm\rstory: storm\r"], "line 1: {reason}")
}

test "a term with a dot that doesn't follow initials exits with 2" with scenarios {
  expect_refusal(
    ["search amal: U.K. -U.S. 1,000", "search omar: storm.", "story: Storm hits U.K."],
    "line 2: a term is one word, with no punctuation or symbol but a plain - before it",
  )
}

test "a joining word exits with 2, and the message says how searches work" with scenarios {
  message = "AND, NOT and و can't be used: words side by side are all required, and - excludes one"
  expect_refusal(
    [
      "story: Storm will not stop football",
      "search amal: war and peace",
      "search omar: storm NOT football",
    ],
    "line 3: {message}",
  )
}

test "a search that excludes what's behind its own prefix exits with 2" with scenarios {
  expect_refusal(
    ["search amal: ميناء -الميناء", "search omar: الميناء -ميناء", "story: ميناء جديد"],
    "line 2: a search can't both require and exclude a word",
  )
}

test "an alternative that requires no word, or an excluded one, exits with 2" with scenarios {
  expect_refusal(
    ["search amal: storm OR flood", "search omar: storm OR -football"],
    "line 2: each side of OR or أو must require at least one word",
  )
  expect_refusal(
    ["search amal: storm -football OR flood", "search omar: storm -كرة OR الكرة نهائي"],
    "line 2: a search can't both require and exclude a word",
  )
}

test "brackets that are wrong, or give too many alternatives, exit with 2" with scenarios {
  expect_refusal(
    [
      "search amal: (storm OR flood) beirut",
      "story: Storm hits Beirut",
      "search omar: (storm or flood) beirut",
    ],
    "line 3: brackets must hold two or more choices, separated by OR in capitals or أو",
  )
  expect_refusal(
    ["search amal: (port OR ports) strike", "search omar: (port OR (harbour OR dock)) strike"],
    "line 2: brackets can't be nested",
  )
  most = "(a OR b OR c OR d) (e OR f OR g OR h) (i OR j OR k OR l)"
  expect_refusal(
    ["search most: {most}", "search over: {most} OR m"],
    "line 2: a search can have at most 64 alternatives, with its brackets multiplied out",
  )
}

test "a cancellation that doesn't name one running search exits with 2" with scenarios {
  expect_refusal(
    ["search Amal: port", "story: Port reopens", "cancel: amal", "search amal: strike"],
    "line 3: no earlier search has this name, which must be written just as it was saved",
  )
  expect_refusal(
    ["search amal: port", "cancel: amal", "story: Port reopens", "cancel: amal"],
    "line 4: this search is already cancelled",
  )
  expect_refusal(
    ["search amal: port", "search omar: strike", "cancel: amal omar"],
    "line 3: `cancel:` must be followed by exactly one search's name",
  )
}

test "a search that takes a cancelled one's name exits with 2" with scenarios {
  expect_refusal(
    ["search amal: port", "story: Port reopens", "cancel: amal", "", "search amal: port strike"],
    "line 5: an earlier search has this name",
  )
}
