// A bill as a screen shows it to one person.
import time
import ../share/money { Money }
import ../share/shortfall { Debt }
import ../share/steps { Reason, Stage }
import ../share/terms { Terms }
import ./access { Viewer }
import ./account
import ./bill { SheetBill, Standing }
import ./line { Line }
import ./sheet { Sheet, pays }
import ./sheet_spec
import ./state { State }

pub data ShownCancellation { reason: Reason, name: Text, at: Moment }

pub data ShownPayment { amount: Money, date: time.Date, stage: Stage }

pub data ShownBill {
  key id: Text,
  terms: Terms,
  unpaid: Money,
  debt: Debt,  // for a form to work out its warning
  standing: Standing,
  payments: List<ShownPayment>,  // oldest first, with those that were withdrawn
  added_by: Text,
  added_at: Moment,
  cancellation: ShownCancellation?,
  may_pay: Bool,
  may_cancel: Bool,
}

// The earliest due comes first, and then the first added.
pub fn all(db: State, viewer: Viewer, sheet: Sheet) -> List<ShownBill> {
  claim are_true(result, sheet.bills, sheet.lines)

  sheet.bills.map(listed => show(db, viewer, sheet, listed)).sorted_by(shown => shown.terms.due)
}

fn show(db: State, viewer: Viewer, sheet: Sheet, listed: SheetBill) -> ShownBill {
  (bill, unpaid) = (listed.bill, sheet.unpaid_on(listed))
  ShownBill {
    id: listed.id,
    terms: bill.terms,
    unpaid,
    debt: sheet.debt(listed),
    standing: sheet.standing(listed),
    payments: sheet.lines.filter_map(line => if pays(line, listed.id) {
      ShownPayment { amount: line.entry.cost(), date: line.entry.date(), stage: line.stage() }
    } else {
      none
    }),
    added_by: account.name_of(db, bill.by_id),
    added_at: bill.at,
    cancellation: bill.cancellation.map(it => ShownCancellation {
      reason: it.reason,
      name: account.name_of(db, it.by_id),
      at: it.at,
    }),
    may_pay: unpaid > 0 and viewer.pays_bills(),
    may_cancel: viewer.may_cancel(bill),
  }
}

// Each bill is listed once, earliest due first, as it was written and with what's unpaid on it.
pub spec fn are_true(shown: [ShownBill], bills: [SheetBill], lines: [Line]) -> Bool {
  shown.size == bills.size
    and (every listed in bills {
      any it in shown { it.describes(listed, lines) }
    })
    and (every it in shown {
      any listed in bills { it.describes(listed, lines) }
    })
    and every i in 1..shown.size { shown[i - 1].terms.due <= shown[i].terms.due }
}

spec fn ShownBill.describes(self, listed: SheetBill, lines: [Line]) -> Bool {
  @id == listed.id
    and @terms == listed.bill.terms
    and @unpaid == sheet_spec.unpaid_on(listed, lines)
}
