// Ways for tests to run the whole command, on a simulated machine.
import server/scenarios { CommandResult, run_command, write_file }
import ../helpers { example_rules }
import ../main { with_command }

pub const citations_header = "id,plate,zone,issued,offense\n"
pub const payments_header = "id,source,plate,zone,start,end\n"
pub const sightings_header = "plate,zone,seen\n"

// The files of one run. Each CSV file is given by its rows, and `later` is a second file of
// payments.
pub data Case {
  rules: List<u8> = copy example_rules,
  cited: Text,
  sessions: Text,
  later: Text? = none,
  seen: Text? = none,
  is_csv: Bool = false,
}

pub fn Case.run(self) -> CommandResult {
  var ending = CommandResult {}
  with_command(() => {
    write_file("rules.json", @rules)
    write_file("citations.csv", citations_header + @cited)
    write_file("payments.csv", payments_header + @sessions)
    var options = "--rules rules.json", files = "citations.csv payments.csv"
    if @is_csv { options.add(" --format csv") }
    if @seen is some(rows) {
      write_file("sightings.csv", sightings_header + rows)
      options.add(" --sightings sightings.csv")
    }

    if @later is some(rows) {
      write_file("later.csv", payments_header + rows)
      files.add(" later.csv")
    }

    ending = run_command("{options} {files}")
  })

  ending
}

// Expects exit code 0, with just this report and these warnings.
pub fn Case.check(self, report: Str, warnings: [Str] = []) {
  stderr = warnings.map(warning => "paid-parking: warning: {warning}\n").join("")
  expect @run() == CommandResult { stdout: report, stderr }
}

// How a run ends if a file has this one mistake.
pub fn refused(problem: Str) -> CommandResult {
  CommandResult { exit_code: 1, stderr: "paid-parking: {problem}\n" }
}
