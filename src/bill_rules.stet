// The rules about bills that every change has to follow.
part of state

// One bill as it was and as it is.
data BillChange { was: Bill?, now: Bill, by_caseworker: Bool }

fn check_bills(before: State, after: State, edit tx: saved_state.Tx) {
  (user_id, at, is_supervisor) = (copy tx.user_id, tx.now, tx.role >= Role.supervisor.rank)

  caseworker_adds = all_bill_changes(before, after, tx, it => {
    it.was is not none
      or (it.by_caseworker and it.now == Bill { terms: it.now.terms, by_id: user_id, at })
  })

  kept_adder =
    tx.keeps_rule("only the family's caseworker adds a bill, in their own name", caseworker_adds)
  proved require kept_adder

  never_edited = all_bill_changes(before, after, tx, it => {
    it.was is none or it.was == Bill { ..it.now, cancellation: none }
  })

  kept_terms = tx.keeps_rule("a bill only changes by being cancelled, for good", never_edited)
  proved require kept_terms

  staff_cancel = all_bill_changes(before, after, tx, it => {
    cancellation = it.now.cancellation else return true
    (it.by_caseworker or is_supervisor) and cancellation.by_id == user_id and cancellation.at == at
  })

  kept_canceller =
    tx.keeps_rule("the caseworker or a supervisor cancels a bill, in their own name", staff_cancel)
  proved require kept_canceller

  pays_a_bill = all_line_changes(before, after, tx, it => {
    :goods(goods) = it.now.entry else return true
    id = goods.bill_id else return true
    it.now.entry == it.was?.entry
      or (goods.origin is :bought(_)
        and goods.need_id is none
        and opened(before.bills.get((it.family_id, id))) is some(bill)
        and (bill.cancellation is none or it.was?.entry.bill_id() == id))
  })

  kept_payments =
    tx.keeps_rule("a payment is a purchase toward an open bill of its sheet", pays_a_bill)
  proved require kept_payments
}

// Tests each bill that was added or edited. A bill that was deleted fails every rule.
fn all_bill_changes(
  before: State,
  after: State,
  tx: saved_state.Tx,
  rule: fn(BillChange) -> Bool,
) -> Bool {
  after.bills.all_changes(before.bills, (key, was, now) => {
    caseworker_id = opened(before.families.get(key.0))?.details.caseworker_id
    rule(BillChange {
      was: opened(was),
      now: opened(now) else return false,
      by_caseworker: tx.role == Role.caseworker.rank and caseworker_id == tx.user_id,
    })
  })
}
