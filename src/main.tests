// These tests run the real main on a simulated machine.
import server/scenarios { CommandResult, run_command, start_command }

const rain = """
  story: Rain at last
  search amal: rain -snow
  search omar: ثلج
  story: More rain
  story: Rain turns to snow
  story: Rain again
  """

fn with_tool(scene: fn()) {
  scenarios.run(main, autostart: false, files: [("rain.txt", rain)], scene)
}

test "lists each search's matches" with scenarios {
  expected = """
    Matches
      search  stories
      amal    2 4
      omar    none

    """

  with_tool(() => {
    expect run_command("rain.txt") == CommandResult { stdout: expected }
    expect run_command("", input: rain) == CommandResult { stdout: expected }
  })
}

test "a feed that's missing or wrong exits with 2" with scenarios {
  with_tool(() => {
    expect run_command("x")
      == CommandResult { exit_code: 2, stderr: "refile: \"x\": no such file or folder\n" }
    expect run_command("", input: "story: Rain\nsearch amal: -snow\n") == CommandResult {
      exit_code: 2,
      stderr: "refile: line 2: a search must require at least one word\n",
    }
  })
}

test "a feed can't send control characters to the terminal" with scenarios {
  with_tool(() => {
    expect run_command("", input: "search a\u{1b}[2J: rain").stdout.contains("a\u{fffd}[2J")
  })
}

test "a reader that goes away ends the tool with 141" with scenarios {
  with_tool(() => {
    process = start_command("rain.txt")
    process.close_output()
    expect process.wait_for_exit(1m) == 141
  })
}
