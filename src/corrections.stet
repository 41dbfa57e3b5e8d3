// Turns the rows of the payment files into sessions. A later export may correct an earlier one.
import ./records { Payment, PaymentRow, Source, Time }

// `corrected` counts the sessions whose rows differ, even those that are now gone.
pub data Sessions { payments: List<Payment>, corrected: Int }

spec fn is_replaced(rows: [PaymentRow], at: Int) -> Bool {
  row = rows.get(at) else return false
  any later in at + 1..rows.size { are_one_session(row, rows[later]) }
}

spec fn are_one_session(one: PaymentRow, other: PaymentRow) -> Bool {
  not one.plate.is_missing()
    and not other.plate.is_missing()
    and one.source == other.source
    and one.id == other.id
    and one.start == other.start
}

spec fn is_from(payment: Payment, row: PaymentRow) -> Bool {
  Payment { id, source, plate, zone, start, end } = payment
  row == PaymentRow { id, source, plate, zone, start, end }
}

// The rows have to be oldest first.
pub fn apply(take rows: List<PaymentRow>) -> Sessions {
  // The payments are just the rows that have minutes, and that no later row replaces.
  claim every payment: Payment {
    result.payments.has(payment)
      == any at, row in old rows { is_from(payment, row) and not is_replaced(old rows, at) }
  }

  (replaced, corrected) = find_replaced(rows)
  var payments = List<Payment>()
  for at, row in take rows {
    invariant every payment: Payment {
      payments.has(payment)
        == any i in 0..at { is_from(payment, (old rows)[i]) and not replaced[i] }
    }

    // A session of no minutes bought nothing, so it mustn't earn a grace period.
    if replaced[at] or row.start == row.end { continue }
    PaymentRow { id, source, plate, zone, start, end } = take row
    payments.push(Payment { id, source, plate, zone, start, end })
  }

  Sessions { payments, corrected }
}

// Says of each row whether a later one replaces it, and counts the sessions whose rows differ.
fn find_replaced(rows: [PaymentRow]) -> (List<Bool>, Int) {
  claim result.0.size == rows.size
  claim every at in 0..rows.size { result.0[at] == is_replaced(rows, at) }

  var replaced = List.filled(rows.size, false)
  var latest = Map<(Source, Str, Time), Size>(), corrected = Set<(Source, Str, Time)>()
  for at, row in rows {
    invariant every i in 0..rows.size {
      replaced[i] == any later in i + 1..at { are_one_session(rows[i], rows[later]) }
    }

    invariant every key, i in latest {
      i < at
        and not rows[i].plate.is_missing()
        and key == (rows[i].source, rows[i].id[..], rows[i].start)
    }

    invariant every i, it in rows[..at] {
      it.plate.is_missing() or replaced[i] or latest.get((it.source, it.id[..], it.start)) == i
    }

    if row.plate.is_missing() { continue }
    session = (row.source, row.id[..], row.start)
    earlier = latest.put(session, at) else continue
    replaced[earlier] = true
    if rows[earlier] != row { corrected.add(session) }
  }

  (replaced, corrected.size)
}
