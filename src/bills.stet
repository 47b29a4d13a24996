// Adding a bill and cancelling one. A payment is a line, so lines.stet enters it.
import calls
import time
import server/backend { Tx }
import server/private_rows { Private }
import ../share/steps { Reason }
import ../share/terms { Months, Terms, earliest_due, latest_due, months_after }
import ./access
import ./bill { Bill, Cancellation }
import ./lines { earliest_zone }
import ./state { State }

// Adds one bill for each month, and returns their ids.
export mutation add(
  edit db: State,
  edit tx: Tx,
  family_id: Text,
  first: Terms,
  months: Months,
) -> List<Text> {
  access.viewer(db, access.of_change(tx), family_id).permit_on_bills(:add)
  check_due(first.due, tx.now)

  var ids = List<Text>()
  for month in 0..months {
    id = tx.new_id()
    terms = Terms { ..first, due: months_after(first.due, month) }
    db.bills.insert((family_id, id), Private(family_id, Bill {
      terms,
      by_id: tx.user_id,
      at: tx.now,
    }))

    ids.push(id)
  }

  ids
}

// A bill is never edited, so its id says all that the caller saw of it.
export mutation cancel(edit db: State, edit tx: Tx, family_id: Text, id: Text, reason: Reason) {
  bill = access.viewer(db, access.of_change(tx), family_id).bill_to_cancel(db, id)
  cancellation = Cancellation { reason, by_id: tx.user_id, at: tx.now }
  db.bills.put((family_id, id), Private(family_id, Bill { ..bill, cancellation }))
}

// The last place to reach a new date is this far behind UTC.
const latest_zone = 12h

// Only the page knows the caseworker's date, so this takes whatever is within a year anywhere.
fn check_due(due: time.Date, now: Moment) {
  if due < earliest_due(time.date(now - latest_zone))
      or due > latest_due(time.date(now + earliest_zone)) {
    fail calls.invalid("Enter a due date within a year of today.")
  }
}
