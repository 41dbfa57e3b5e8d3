// Turns the rows of the payment files into sessions. A later export may correct an earlier one.
import ./records { Payment, PaymentRow, Source, Time }

// `corrected` counts the sessions whose rows differ, even those that are now gone.
pub data Sessions { payments: List<Payment>, corrected: Int }

// The rows have to be oldest first.
pub fn apply(take rows: List<PaymentRow>) -> Sessions {
  (is_replaced, corrected) = find_replaced(rows)
  var payments = List<Payment>()
  for at, row in take rows {
    // A session of no minutes bought nothing, so it mustn't earn a grace period.
    if is_replaced[at] or row.start == row.end { continue }
    PaymentRow { id, source, plate, zone, start, end } = take row
    payments.push(Payment { id, source, plate, zone, start, end })
  }

  Sessions { payments, corrected }
}

// Says of each row whether a later one replaces it, and counts the sessions whose rows differ.
fn find_replaced(rows: [PaymentRow]) -> (List<Bool>, Int) {
  var is_replaced = List.filled(rows.size, false)
  var latest = Map<(Source, Str, Time), Size>(), corrected = Set<(Source, Str, Time)>()
  for at, row in rows {
    if row.plate.is_missing() { continue }
    session = (row.source, row.id[..], row.start)
    earlier = latest.put(session, at) else continue
    is_replaced[earlier] = true
    if rows[earlier] != row { corrected.add(session) }
  }

  (is_replaced, corrected.size)
}
