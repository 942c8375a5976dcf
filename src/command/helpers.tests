// The tests in this folder run the real main on a simulated machine, with a file for each subject.
import server/scenarios { CommandResult, run_command }
import /src/main { with_tool }

const reports: [(Str, Str)] = embed "../../test/reports/"

// Returns the report that's saved as test/reports/NAME.out.
pub fn saved(name: Str) -> Text {
  (_, report) = reports.first_where(((path, _)) => path == "{name}.out")
    else panic("no report is saved as {name}")
  report
}

pub fn refused(message: Str) -> CommandResult {
  CommandResult { exit_code: 2, stderr: "wavelab: {message}\n" }
}

pub fn expect_report(arguments: Str, expected: Str) {
  with_tool(() => {
    expect run_command(arguments) == CommandResult { stdout: expected }
  })
}

// Returns the report's words, without its line breaks and indents.
pub fn words_for(arguments: Str) -> Text { run_command(arguments).stdout.words().list().join(" ") }

// Returns the words of each row of the first table of verdicts in `text`, without its headings.
// The table has to end with the text, or at a Converges line.
pub fn table_in(text: Str) -> List<List<Text>> {
  below = text.cut_text("verdict\n").1 else panic("there's a table of verdicts")
  below.cut_text("Converges:").0.lines().map(line => line.words().map(word => "{word}"))
}
