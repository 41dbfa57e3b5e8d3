// Runs the real main on a simulated machine. These tests cover its main job and its exit codes, and
// those in command/ cover one subject each.
import server/scenarios { CommandResult, run_command, start_command, write_file }
import ./command/cases { payments_header, refused }
import ./helpers { example_rules }

pub const two_citations = """
  id,plate,zone,issued,offense
  C2,ABC123,101,2027-01-07 10:30,NOPAY
  C1,ABC123,101,2027-01-07 10:30,HYDRANT
  """

// Installs the command, with the example's rules and one car's records.
pub fn with_command(scene: fn()) {
  scenarios.run(main, autostart: false, () => {
    write_file("rules.json", example_rules)
    write_file("citations.csv", two_citations)
    write_file(
      "meters.csv",
      payments_header + "M1,meter,ABC123,101,2027-01-07 09:00,2027-01-07 10:00\n",
    )
    write_file(
      "phones.csv",
      payments_header + "P1,phone,abc-123,101,2027-01-07T16:00Z,2027-01-07T17:00Z\n",
    )
    scene()
  })
}

test "a meter session is extended by phone, in another file" with scenarios {
  expected = """
    C2: cancel (paid)
      Citation C2, issued on January 7, 2027 at 10:30 AM for parking without payment, is canceled because you paid for zone 101 from 9:00 AM to 11:00 AM (2 hours of paid time in 2 sessions).
      - meter M1: ABC123 in zone 101, 2027-01-07 09:00 to 2027-01-07 10:00
      - phone P1: ABC123 in zone 101, 2027-01-07 10:00 to 2027-01-07 11:00

    C1: uphold (unrelated_offense)
      Citation C1, issued on January 7, 2027 at 10:30 AM for blocking a fire hydrant, is upheld because paying for parking does not excuse this offense.
      - meter M1: ABC123 in zone 101, 2027-01-07 09:00 to 2027-01-07 10:00
      - phone P1: ABC123 in zone 101, 2027-01-07 10:00 to 2027-01-07 11:00

    2 citations: 1 to cancel, 0 to review, 1 to uphold

    """
  with_command(() => {
    expect run_command("--rules rules.json citations.csv meters.csv phones.csv")
      == CommandResult { stdout: expected }
  })
}

test "bad data gives exit code 1, and no rulings" with scenarios {
  with_command(() => {
    write_file("phones.csv", payments_header + "P1,card,A,101,2027-01-07 09:00,2027-01-07 10:00\n")
    expect run_command("--rules rules.json citations.csv meters.csv phones.csv")
      == refused("phones.csv: line 2: source \"card\" isn't meter or phone")

    write_file("rules.json", "[]")
    expect run_command("--rules rules.json citations.csv meters.csv")
      == refused("rules.json: must be an object")
  })
}

test "a missing file or argument gives exit code 2" with scenarios {
  with_command(() => {
    expect run_command("--rules rules.json citations.csv x")
      == CommandResult { exit_code: 2, stderr: "paid-parking: \"x\": no such file or folder\n" }
    expect run_command("--rules rules.json citations.csv meters.csv absent.csv") == CommandResult {
      exit_code: 2,
      stderr: "paid-parking: \"absent.csv\": no such file or folder\n",
    }

    expect run_command("--rules rules.json citations.csv").exit_code == 2
    expect run_command("citations.csv meters.csv").exit_code == 2
  })
}

test "lost output gives exit code 3" with scenarios {
  with_command(() => {
    process = start_command("--rules rules.json citations.csv meters.csv")
    process.close_output()
    expect process.wait_for_exit(5s) == 3
  })
}
