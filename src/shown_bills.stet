// A bill as a screen shows it to one person.
import ../share/steps { Reason }
import ../share/terms { Terms }
import ./access { Viewer }
import ./account
import ./bill { SheetBill }
import ./sheet { Sheet }
import ./state { State }

pub data ShownCancellation { reason: Reason, name: Text, at: Moment }

pub data ShownBill {
  key id: Text,
  terms: Terms,
  added_by: Text,
  added_at: Moment,
  cancellation: ShownCancellation?,
  may_cancel: Bool,
}

// The earliest due comes first, and then the first added.
pub fn all(db: State, viewer: Viewer, sheet: Sheet) -> List<ShownBill> {
  sheet.bills.map(listed => show(db, viewer, listed)).sorted_by(shown => shown.terms.due)
}

fn show(db: State, viewer: Viewer, listed: SheetBill) -> ShownBill {
  bill = listed.bill
  ShownBill {
    id: listed.id,
    terms: bill.terms,
    added_by: account.name_of(db, bill.by_id),
    added_at: bill.at,
    cancellation: bill.cancellation.map(it => ShownCancellation {
      reason: it.reason,
      name: account.name_of(db, it.by_id),
      at: it.at,
    }),
    may_cancel: viewer.may_cancel(bill),
  }
}
