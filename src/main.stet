// The command: reads the files, and prints a ruling for each citation.
import cli
import io
import system
import ./batch
import ./city { City }
import ./corrections
import ./input
import ./records { PaymentRow, Sighting }
import ./report
import ./warnings

type Files = List<cli.File> where it.size > 0, "needs at least one file"

// Checks parking citations against meter and phone payments, and says of each whether to cancel,
// review or uphold it.
data Options {
  rules: cli.File,                // the city's rules, in JSON
  sightings: List<cli.File>,      // CSV with plate, zone, seen, for cars that were seen parked
  format: report.Format = :text,  // text to read, or csv for a mail merge
  citations: cli.File,            // CSV with id, plate, zone, issued, offense
  payments: Files,                // CSV with id, source, plate, zone, start, end, oldest file first
}

Options is cli.Cli {
  rules as "--rules FILE", sightings as "--sightings FILE", format as "--format"
  citations as "CITATIONS", payments as "PAYMENTS"
}

data BadInput { file: Text, problems: List<Text> }

fn read_city(file: cli.File) -> City {
  City.parse(io.read(file.path())) catch city.BadRules(e) {
    fail BadInput { file: file.text(), problems: [e.message] }
  }
}

fn read_records<T: Owned>(
  file: cli.File,
  parse: fn(Str) -> List<T> fails input.BadFile,
) -> List<T> {
  parse(io.read_text(file.path())) catch input.BadFile(e) {
    fail BadInput { file: file.text(), problems: e.problems }
  }
}

data Findings { report: Text, warnings: List<Text> }

fn check_citations(options: Options) -> Findings {
  rules = read_city(options.rules)
  citations = read_records(options.citations, text => input.read_citations(text, rules))
  var rows = List<PaymentRow>()
  for file in options.payments {
    rows.append(read_records(file, text => input.read_payment_rows(text, rules)))
  }

  sessions = corrections.apply(rows)
  var sightings = List<Sighting>()
  for file in options.sightings {
    sightings.append(read_records(file, text => input.read_sightings(text, rules)))
  }

  rulings = batch.decide_all(citations, sessions.payments, sightings, rules)
  Findings {
    report: report.lay_out(rulings, options.format, rules),
    warnings: warnings.list(citations, sessions, rules),
  }
}

fn complain(message: Str) { Log.line("paid-parking: {system.unquoted_line(message)}") }

fn main() -> u8 {
  options = cli.read<Options>("paid-parking") catch e { return cli.report(e) }
  findings = check_citations(options) catch failure {
    match failure {
      BadInput(bad) => {
        for problem in bad.problems { complain("{bad.file}: {problem}") }
        return 1
      }
      io.Error(e) => return io.report(2, "paid-parking: {e}")
    }
  }

  var exit_code: u8 = 0
  io.write_stdout(findings.report) catch e {
    exit_code = io.report(3, "paid-parking: output was lost: {e}")
  }

  // These come last, so that a long report doesn't scroll them out of sight.
  for warning in findings.warnings { complain("warning: {warning}") }

  exit_code
}
