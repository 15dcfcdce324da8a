// These tests run the real main on a simulated machine, and cover the report, the options and the
// exit codes. Each file in command/ uses the same helpers to cover one more subject.
import server/scenarios { CommandResult, run_command, start_command }

const rain = """
  story: Rain at last
  search amal: rain Flood -drill
  search omar: ثلج
  search lina: عاصفة غزة
  story: Flood drill in the rain
  story: Flood warning
  story: عاصفة عاصفة
  story: Flood waters rise
  story: Rain adds to the flood
  story: Flood ebbs
  story: عاصفة رملية
  story: عاصفه ثالثة
  story: عاصفة تضرب غزة
  """

pub fn with_tool(scene: fn()) {
  scenarios.run(main, autostart: false, files: [("rain.txt", rain)], scene)
}

pub const no_faults = "--crashes 0 --loss 0 --duplicates 0 --delay 1"

// A test that calls this runs once with each. Only a brief report is the same for both.
pub fn no_faults_or_many() -> Str { each(no_faults, "--crashes 20 --loss 60 --delay 50") }

pub fn expect_report(options: Str, input: Str, stdout: Str) {
  with_tool(() => {
    expect run_command(options, input: input) == CommandResult { exit_code: 0, stdout }
  })
}

test "the report has the same matches, moves and comparisons, whatever the faults" with scenarios {
  faults = each("", "--seed 2 --crashes 20", "--loss 100 --duplicates 100 --delay 50")
  expected = """
    Stories that matched or caused a move
      story  headline
      5      Flood waters rise
      6      Rain adds to the flood
      9      عاصفه ثالثة
      10     عاصفة تضرب غزة

    Matches
      search  first filed under  stories
      amal    Flood              6
      omar    ثلج                none
      lina    عاصفة              10

    Moves
      after story  search  word (recent count)
      5            amal    from Flood (3) to rain (2)
      9            lina    from عاصفة (3) to غزة (0)

    Comparisons
      made by                         count
      server 1                        0
      server 2                        1
      server 3                        3
      server 4                        4
      all servers                     8
      all servers, had nothing moved  9
      a single server                 27

    """

  with_tool(() => {
    result = run_command("rain.txt {faults}")
    expect result.exit_code == 0 and result.stderr == ""
    expect result.stdout.cut_text("\nCrashes\n").0 == expected
    expect result.stdout.ends_with(
      "\n\nEvery search matched exactly the stories that a single server finds, once each.\n"
    )
    expect run_command(faults, input: rain) == result
  })
}

test "a brief report lacks only the crashes and packets, so no fault changes it" with scenarios {
  faults = each("", "--seed 2 --crashes 20", "--loss 100 --duplicates 100 --delay 50")
  with_tool(() => {
    sections = run_command("rain.txt").stdout.split_text("\n\n").map(section => copy section)
    kept = sections.filter(section => section.lines()[0] is not "Crashes" | "Packets")
    expect kept.size == sections.size - 2
    expect run_command("rain.txt --brief {faults}")
      == CommandResult { exit_code: 0, stdout: kept.join("\n\n") }
  })
}

test "the report lists the faults that were injected" with scenarios {
  with_tool(() => {
    calm = run_command("rain.txt --crashes 0 --loss 0 --duplicates 0").stdout
    expect calm.contains("Crashes\n  none\n") and calm.contains(" sent, 0 lost and 0 duplicated")
    stormy = run_command("rain.txt --crashes 7 --loss 50 --duplicates 50").stdout
    (_, some(crashes)) = stormy.cut_text("inputs replayed\n") else panic("no crashes are listed")
    expect crashes.cut_text("\n\n").0.lines().size == 7
    expect not stormy.contains(" 0 lost") and not stormy.contains(" 0 duplicated")
  })
}

test "a feed with no searches or stories still gets a report" with scenarios {
  expected = """
    Stories that matched or caused a move
      none

    Matches
      none

    Moves
      none

    Comparisons
      made by                         count
      server 1                        0
      server 2                        0
      all servers                     0
      all servers, had nothing moved  0
      a single server                 0

    Every search matched exactly the stories that a single server finds, once each.

    """

  expect_report("--brief --servers 2", "# Nothing yet\n", expected)
}

test "a file may have a byte-order mark, direction marks, and headlines that look like commands"
    with scenarios {
  monday = """
    \u{feff}# Monday

    search أمل: \u{200f}مطر \u{200f}-ثلج
    story:
    story: عاجل: مطر غزير

    story: مطر وثلج
    story: cancel: أمل
    story: مطر في الشمال
    """

  expected = """
    Stories that matched or caused a move
      story  headline
      2      عاجل: مطر غزير
      5      مطر في الشمال

    Matches
      search  first filed under  stories
      أمل     مطر                2 5

    Moves
      none

    Comparisons
      made by                         count
      server 1                        0
      server 2                        3
      all servers                     3
      all servers, had nothing moved  3
      a single server                 5

    Every search matched exactly the stories that a single server finds, once each.

    """

  scenarios.run(main, autostart: false, files: [("monday.txt", monday)], () => {
    expect run_command("monday.txt --brief --servers 2")
      == CommandResult { exit_code: 0, stdout: expected }
  })
}

test "a headline is printed without its direction controls, and with a space for a tab"
    with scenarios {
  input = """
    search amal: g7\r
    search omar: storm port\r
    story: قمة \u{2066}G7\u{2069} في روما\r
    story: Storm\tshuts \u{202b}port\u{202c} today\r\r
    cancel: omar\r
    story: Storm shuts port as G7 meets\r
    """

  expected = """
    Stories that matched or caused a move
      story  headline
      1      قمة G7 في روما
      2      Storm shuts port today
      3      Storm shuts port as G7 meets

    Matches
      search  first filed under  stories
      amal    g7                 1 3
      omar    storm              2

    Moves
      none

    Cancelled
      after story  search
      2            omar

    Comparisons
      made by                         count
      server 1                        0
      server 2                        0
      server 3                        1
      server 4                        2
      all servers                     3
      all servers, had nothing moved  3
      a single server                 5

    Every search matched exactly the stories that a single server finds, once each.

    """

  expect_report("--brief --servers 4 {no_faults_or_many()}", input, expected)
}

test "a feed can't send control characters to the terminal" with scenarios {
  with_tool(() => {
    stdout = run_command("", input: "search a\u{1b}[2J: rain\nstory: Rain \u{1b}[H").stdout
    expect stdout.contains("a\u{fffd}[2J") and stdout.contains("Rain \u{fffd}[H")
  })
}

test "each option reaches the simulation" with scenarios {
  parsed = feed.parse(rain)
  cluster = Cluster { servers: 2, policy: Policy { window: 3, hot: 1 } }
  packets = PacketFaults { loss: 40, duplicates: 70, max_delay: 9 }
  run = simulation.run(parsed.items, cluster, Faults { seed: 8, packets, crashes: 6 })
  with_tool(() => {
    faults = "--loss 40 --duplicates 70 --delay 9 --seed 8 --crashes 6"
    expect run_command("rain.txt --servers 2 --window 3 --hot 1 {faults}").stdout
      == report.render(parsed, run, [])
  })
}

test "the window and the hot count decide what moves" with scenarios {
  with_tool(() => {
    expect run_command("rain.txt --hot 6").stdout.contains("Moves\n  none\n")
    expect run_command("rain.txt --window 2").stdout.contains("Moves\n  none\n")
  })
}

test "an option that's out of range exits with 2" with scenarios {
  option =
    each("servers 0", "window 0", "hot 0", "loss 101", "duplicates -1", "delay 0", "crashes -1")
  with_tool(() => {
    result = run_command("rain.txt --{option}")
    expect result.exit_code == 2 and result.stdout == ""
    expect result.stderr.contains("--{option.cut(' ').0}")
  })
}

// No feed makes the servers go wrong, so this stands in for a main whose servers missed a story.
fn main_that_misses_a_story() -> u8 {
  parsed = feed.parse(rain) catch _ { panic("the feed is valid") }
  options = Options { file: none }
  var run = simulation.run(parsed.items, options.cluster(), options.faults())
  run.outcome.matches["lina"].clear()
  conclude(parsed, run, is_brief: false)
}

test "a run that's wrong says so, and exits with 1" with scenarios {
  scenarios.run(main_that_misses_a_story, autostart: false, () => {
    result = run_command("")
    expect result.exit_code == 1 and not result.stdout.contains("Every search matched")
    expect result.stdout.ends_with("""

      WRONG: these searches differ from a single server
        search  expected
        lina    10

      """)
  })
}

test "a reader that goes away ends the tool with 141" with scenarios {
  with_tool(() => {
    process = start_command("rain.txt")
    process.close_output()
    expect process.wait_for_exit(1m) == 141
  })
}
