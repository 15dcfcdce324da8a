// The command. It reads a feed and prints a report, and no other module uses a port.
import cli
import io
import system
import ./audit
import ./feed { Feed }
import ./filing { HotCount, Policy }
import ./history { Window }
import ./network { Delay, PacketFaults, Percent }
import ./protocol { Cluster, ServerCount }
import ./report
import ./simulation { Faults, Run }

// Matches saved searches with news on simulated servers, which refile a search when its word gets
// common.
data Options {
  file: cli.File?,           // the feed of searches and stories, or else standard input
  servers: ServerCount = 4,  // how many matching servers there are
  window: Window = 20,       // how many of the latest stories a recent count covers
  hot: HotCount = 3,         // the recent count at which searches try to leave a word
  loss: Percent = 10,        // the percentage of packets that are lost
  duplicates: Percent = 5,   // the percentage of the others that arrive twice
  delay: Delay = 5,          // the most ticks that a packet takes
  crashes: u16 = 3,          // how many times a server or the desk crashes
  seed: Int = 1,             // chooses the faults
  brief: Bool = false,       // leave the crashes and packets out of the report
}

Options is cli.Cli { file as "FEED" }

fn Options.cluster(self) -> Cluster {
  Cluster { servers: @servers, policy: Policy { window: @window, hot: @hot } }
}

fn Options.faults(self) -> Faults {
  packets = PacketFaults { loss: @loss, duplicates: @duplicates, max_delay: @delay }
  Faults { seed: @seed, packets, crashes: @crashes }
}

fn report_error(exit_code: u8, message: Str) -> u8 {
  io.report(exit_code, "refile: {system.unquoted_line(message)}")
}

// Checks a run against a single server, prints its report, and returns the exit code.
fn conclude(feed: Feed, run: Run, is_brief: Bool) -> u8 {
  claim result == 3 or result == if audit.is_all_right(feed, run.outcome) { 0 } else { 1 }
  claim (result == 3) == (io.with_stdout failed _)

  differences = audit.differences(feed, run.outcome)
  io.with_stdout(add => add(report.render(feed, run, differences, is_brief))) catch e {
    return report_error(3, "the output is incomplete: {e.text()}")
  }

  if differences.is_empty() { 0 } else { 1 }
}

fn main() -> u8 {
  // Once a feed has been read, it's run, and the exit code is that of checking that run against it.
  claim after feed.parse(_) returned parsed {
    any simulation.run(items, _, _) returned run {
      identical(items, parsed.items)
        and (result == 3 or result == if audit.is_all_right(parsed, run.outcome) { 0 } else { 1 })
    }
  }

  // The report is of that same run, and its verdict is that of the same check.
  claim before report.render(shown_feed, shown_run, differences, _) {
    (last feed.parse(_) returned parsed and identical(parsed, shown_feed))
      and (last simulation.run(_, _, _) returned run and identical(run, shown_run))
      and differences.is_empty() == audit.is_all_right(shown_feed, shown_run.outcome)
  }

  options = cli.read<Options>("refile") catch e { return cli.report(e) }
  input = io.reader_or_stdin(options.file?.path()).read_all() catch e {
    return report_error(2, "{e}")
  }

  parsed = feed.parse(input) catch e {
    return report_error(2, "line {e.line_number}: {e.problem.message()}")
  }

  conclude(parsed, simulation.run(parsed.items, options.cluster(), options.faults()), options.brief)
}
