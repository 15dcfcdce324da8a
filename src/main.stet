// The command. It reads a feed and prints a report, and no other module uses a port.
import cli
import io
import system
import ./audit
import ./feed
import ./filing { HotCount, Policy }
import ./history { Window }
import ./network { Delay, PacketFaults, Percent }
import ./protocol { Cluster, ServerCount }
import ./report
import ./simulation { Faults }

// Matches saved searches with news on simulated servers, which refile a search when its word gets
// common.
data Options {
  file: cli.File?,           // the feed of searches and stories, or else standard input
  servers: ServerCount = 4,  // how many matching servers there are
  window: Window = 20,       // how many of the latest stories a recent count covers
  hot: HotCount = 3,         // the recent count at which searches try to leave a word
  loss: Percent = 10,        // the percentage of packets that are lost
  duplicates: Percent = 5,   // the percentage of the others that arrive twice
  delay: Delay = 5,          // the most ticks that a packet takes
  crashes: u16 = 3,          // how many times a server or the desk crashes
  seed: Int = 1,             // chooses the faults
}

Options is cli.Cli { file as "FEED" }

fn Options.cluster(self) -> Cluster {
  Cluster { servers: @servers, policy: Policy { window: @window, hot: @hot } }
}

fn Options.faults(self) -> Faults {
  packets = PacketFaults { loss: @loss, duplicates: @duplicates, max_delay: @delay }
  Faults { seed: @seed, packets, crashes: @crashes }
}

fn report_error(exit_code: u8, message: Str) -> u8 {
  io.report(exit_code, "refile: {system.unquoted_line(message)}")
}

fn main() -> u8 {
  options = cli.read<Options>("refile") catch e { return cli.report(e) }
  input = io.reader_or_stdin(options.file?.path()).read_all() catch e {
    return report_error(2, "{e}")
  }

  news = feed.parse(input) catch e {
    return report_error(2, "line {e.line_number}: {e.problem.message}")
  }

  run = simulation.run(news.items, options.cluster(), options.faults())
  differences = audit.differences(news.searches.values(), news.stories, run.outcome)
  io.with_stdout(add => add(report.render(news, run, differences))) catch e {
    return report_error(3, "the output is incomplete: {e.text()}")
  }

  if differences.is_empty() { 0 } else { 1 }
}
