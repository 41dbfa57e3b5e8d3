// Stray quotes that would join rows, and the quoted cells that are allowed.
import server/scenarios { CommandResult, run_command, write_file }
import ../main { with_command }
import ./cases { payments_header, refused }

fn check_stray_quote(file: Str, text: Str, where_and_what: Str) {
  with_command(() => {
    write_file(file, text)
    expect run_command("--rules rules.json citations.csv phones.csv")
      == refused("{file}: {where_and_what} runs into the next row, so look for a stray quote")
  })
}

test "ditto marks in an ignored column don't lose a citation or a payment" with scenarios {
  with_notes = """
    id,plate,zone,issued,offense,notes
    C1,AAA111,101,2027-01-07 09:30,NOPAY,by the bank
    C2,CCC333,101,2027-01-07 09:32,NOPAY,"
    C3,DDD444,101,2027-01-07 09:34,NOPAY,"

    """
  with_memos = """
    memo,id,source,plate,zone,start,end
    ",P1,phone,DDD444,101,2027-01-07 09:00,2027-01-07 10:00
    ",P2,phone,CCC333,101,2027-01-07 09:10,2027-01-07 10:10

    """
  (file, text, problem) =
    each(("citations.csv", with_notes, "line 3: notes"), ("phones.csv", with_memos, "line 2: memo"))
  check_stray_quote(file, text, problem)
}

test "a stray quote in the header doesn't lose the first row" with scenarios {
  text = """
    id,plate,zone,issued,offense,"notes
    C2,CCC333,101,2027-01-07 09:32,NOPAY,off the curb by 18"
    C3,DDD444,101,2027-01-07 09:34,NOPAY,

    """
  check_stray_quote("citations.csv", text, "line 1: the header")
}

test "a note may have a line break or a comma" with scenarios {
  with_notes = """
    id,plate,zone,issued,offense,notes
    C2,CCC333,101,2027-01-07 09:32,NOPAY,"red van
    by the bank"
    C3,DDD444,101,2027-01-07 09:34,NOPAY,"blue, two doors"

    """
  expected = """
    C2: uphold (no_payment)
      Citation C2, issued on January 7, 2027 at 9:32 AM for parking without payment, is upheld because we found no payment for plate CCC333 in zone 101 at that time.

    C3: cancel (paid)
      Citation C3, issued on January 7, 2027 at 9:34 AM for parking without payment, is canceled because you paid for zone 101 from 9:00 AM to 10:00 AM.
      - phone P1: DDD444 in zone 101, 2027-01-07 09:00 to 2027-01-07 10:00

    2 citations: 1 to cancel, 0 to review, 1 to uphold

    """
  with_command(() => {
    write_file("citations.csv", with_notes)
    write_file(
      "phones.csv",
      payments_header + "P1,phone,DDD444,101,2027-01-07 09:00,2027-01-07 10:00\n",
    )
    expect run_command("--rules rules.json citations.csv phones.csv")
      == CommandResult { stdout: expected }
  })
}
