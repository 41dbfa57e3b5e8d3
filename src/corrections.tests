import ./helpers { example_city, paid }
import ./input

fn read_sessions(lines: [Text]) -> Sessions {
  apply(
    input.read_payment_rows("id,source,plate,zone,start,end\n{lines.join("\n")}", example_city())
  )
}

// Each row is for phone P1 from 9:00, and gives its plate, its zone and when it ends.
fn sessions(rows: [(Str, Str, Str)]) -> Sessions {
  lines =
    rows.map(((plate, zone, end)) => "P1,phone,{plate},{zone},2027-01-07 09:00,2027-01-07 {end}")
  read_sessions(lines)
}

test "rows that are only written differently correct nothing" {
  expect sessions([("AB12", "A1", "10:00"), ("ab-12", " a1", "10:00:59")])
    == Sessions { payments: [paid("P1", "AB12", "A1", "09:00", "10:00")], corrected: 0 }
}

test "a session that's corrected and then put back counts once" {
  between = each(("B", "101", "10:00"), ("A", "102", "10:00"), ("A", "101", "09:00"))
  expect sessions([("A", "101", "10:00"), between, ("A", "101", "10:00")])
    == Sessions { payments: [paid("P1", "A", "101", "09:00", "10:00")], corrected: 1 }
}

test "a row that was exported twice is one session" {
  lines = ["P1", "P2", "P1"].map(id => "{id},phone,A,101,2027-01-07 09:00,2027-01-07 10:00")
  expect read_sessions(lines) == Sessions {
    payments: [paid("P2", "A", "101", "09:00", "10:00"), paid("P1", "A", "101", "09:00", "10:00")],
    corrected: 0,
  }
}
