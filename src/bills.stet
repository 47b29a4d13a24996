// Adding a bill and cancelling one. A payment is a line, so lines.stet enters it.
import calls
import time
import server/backend { Tx }
import server/private_rows { Private }
import ../share/steps { Reason }
import ../share/terms { Months, Terms, earliest_due, latest_due, months_after }
import ./access
import ./bill { Bill, Cancellation }
import ./dates { earliest_today, latest_today }
import ./state { State }

// Adds one bill for each month, and returns their ids.
export mutation add(
  edit db: State,
  edit tx: Tx,
  family_id: Text,
  first: Terms,
  months: Months,
) -> List<Text> {
  access.viewer(db, access.of_change(tx), family_id).permit_on_bills(:add)
  check_due(first.due, tx.now)

  series = tx.new_id()
  ids: List<Text> = List.filled_by(months, month => "{series}-{month.zero_pad(2)}")
  insert_monthly(edit db, tx, family_id, ids, first)
  ids
}

fn insert_monthly(edit db: State, tx: Tx, family_id: Str, ids: [Text], first: Terms) {
  for month, id in ids {
    // Whatever has changed is a new bill of theirs, in the caller's name.
    invariant every key: (Text, Text) {
      identical(db.bills.row(key), (old db).bills.row(key))
        or (key.0 == family_id
          and (old db).bills.row(key) is none
          and db.saved_bill(key.0, key.1) is some(added)
          and added == Bill { terms: added.terms, by_id: tx.user_id, at: tx.now })
    }

    terms = Terms { ..first, due: months_after(first.due, month) }
    bill = Bill { terms, by_id: tx.user_id, at: tx.now }
    db.bills.insert((family_id, id), Private(family_id, bill))
  }
}

// A bill is never edited, so its id says all that the caller saw of it.
export mutation cancel(edit db: State, edit tx: Tx, family_id: Text, id: Text, reason: Reason) {
  bill = access.viewer(db, access.of_change(tx), family_id).bill_to_cancel(db, id)
  cancellation = Cancellation { reason, by_id: tx.user_id, at: tx.now }
  db.bills.put((family_id, id), Private(family_id, Bill { ..bill, cancellation }))
}

fn check_due(due: time.Date, now: Moment) {
  if due < earliest_due(earliest_today(now)) or due > latest_due(latest_today(now)) {
    fail calls.invalid("Enter a due date within a year of today.")
  }
}
