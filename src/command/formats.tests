// The report's two formats, and what a record can't do to them.
import csv
import server/scenarios { CommandResult, run_command, write_file }
import ../main { two_citations, with_command }

test "a record can't add a line to the report, or control the terminal" with scenarios {
  with_command(() => {
    write_file("citations.csv", two_citations.replace("C2", "\"C\n\u{1b}2\""))
    report = run_command("--rules rules.json citations.csv meters.csv").stdout
    expect report.starts_with("C\u{fffd}\u{fffd}2: uphold") and not report.contains("\u{1b}")
  })
}

test "CSV has a row for each citation, and no formulas" with scenarios {
  expected = """
    citation,plate,outcome,reason,payments,sentence
    C2,ABC123,uphold,expired,"meter M1: ABC123 in zone 101, 2027-01-07 09:00 to 2027-01-07 10:00","Citation C2, issued on January 7, 2027 at 10:30 AM for parking without payment, is upheld because the paid time had ended 30 minutes earlier, at 10:00 AM."
    C1,ABC123,uphold,unrelated_offense,,"Citation C1, issued on January 7, 2027 at 10:30 AM for blocking a fire hydrant, is upheld because paying for parking does not excuse this offense."

    """
  command = "--rules rules.json --format csv citations.csv meters.csv"
  with_command(() => {
    expect run_command(command) == CommandResult { stdout: expected }
    expect run_command("{command} phones.csv").stdout.contains("2027-01-07 10:00; phone P1: ABC123")
    write_file("citations.csv", two_citations.replace("C2", "=1+1"))
    expect run_command(command).stdout.contains("'=1+1")
  })
}

test "whatever its id, a citation has one entry in each format" with scenarios {
  plain = ["a,b", "a\"b", "a\n\nb", "a\rb"]
  formulas = ["=A1", "+A1", "-A1", "@A1"]
  var file = csv.Writer.for_programs(',')
  file.write_row(["id", "plate", "zone", "issued", "offense"])
  for id in plain[..] + formulas[..] {
    file.write_row([id, "ABC123", "101", "2027-01-07 09:30", "NOPAY"])
  }

  text = file.take_text()
  with_command(() => {
    write_file("citations.csv", text)
    sheet = run_command("--rules rules.json --format csv citations.csv meters.csv").stdout
    rows = (csv.rows(sheet, ',') catch e { panic("{e}") })[1..]
    expect rows.map(row => row[0]) == plain.map(id => "{id}") + formulas.map(id => "'{id}")
    expect rows.all(row => row.size == 6 and row[2] == "cancel")

    report = run_command("--rules rules.json citations.csv meters.csv").stdout
    expect report.count("\n\n") == 8 and report.count(": cancel (paid)\n") == 8
  })
}
