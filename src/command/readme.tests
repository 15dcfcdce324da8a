// The example in README.md has to run as it's shown.
import server/scenarios
import ../main { expect_report }

const readme: [u8] = embed "../../README.md"

fn readme_between(start: Str, end: Str) -> Text {
  (_, some(rest)) = readme.utf8_lossy().cut_text(start) else panic("README.md has no {start}")
  copy rest.cut_text(end).0
}

test "the feed in README.md gives the report that's shown below it" with scenarios {
  options = readme_between("\ntmp/refile ", " <<'END'")
  expect_report(options, readme_between("<<'END'\n", "END\n"), readme_between("```text\n", "```"))
}
