// The command. It reads a feed and prints a report, and no other module uses a port.
import cli
import io
import system
import ./feed
import ./report

// Matches readers' saved searches with news stories.
data Options {
  file: cli.File?,  // the feed of searches and stories, or else standard input
}

Options is cli.Cli { file as "FEED" }

fn report_error(exit_code: u8, message: Str) -> u8 {
  io.report(exit_code, "refile: {system.unquoted_line(message)}")
}

fn main() -> u8 {
  options = cli.read<Options>("refile") catch e { return cli.report(e) }
  input = io.reader_or_stdin(options.file?.path()).read_all() catch e {
    return report_error(2, "{e}")
  }

  news = feed.parse(input) catch e {
    return report_error(2, "line {e.line_number}: {e.problem.message}")
  }

  io.with_stdout(add => add(report.render(news))) catch e {
    return report_error(3, "the output is incomplete: {e.text()}")
  }

  0
}
