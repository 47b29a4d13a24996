// What each figure on a sheet means, written from SPEC.md and NOTES.md for the claims to use. It
// calls none of the code that it judges, so keep it apart from sheet.stet, however alike they look.
import ../share/money { Money }
import ../share/needs { Essential, Household, Need }
import ./bill { SheetBill }
import ./line { Line }

// ## One line

// What the goods on a line were bought for, which is nothing if they were donated.
spec fn price(line: Line) -> Money {
  if line.entry is :goods(goods) and goods.origin is :bought(amount) { amount } else { 0 }
}

spec fn cash(line: Line) -> Money {
  if line.entry is :handover(handover) { handover.amount } else { 0 }
}

pub spec fn spent_on(line: Line) -> Money {
  if line.review is :accepted { price(line) } else { 0 }
}

pub spec fn handed_over_on(line: Line) -> Money {
  if line.review is :accepted { cash(line) } else { 0 }
}

pub spec fn being_checked_on(line: Line) -> Money {
  if line.review is :pending | :returned { price(line) + cash(line) } else { 0 }
}

pub spec fn taken_by(line: Line) -> Money {
  spent_on(line) + handed_over_on(line) + being_checked_on(line)
}

pub spec fn filled_by(line: Line, need: Need) -> Int {
  opaque

  counts = line.answer is :confirmed and line.review is not :withdrawn
  if counts and line.entry is :goods(goods) and goods.need_id == need.id {
    goods.quantity
  } else {
    0
  }
}

// The goods for this need that the family hasn't answered about yet.
pub spec fn awaited_on(line: Line, need: Need) -> Int {
  counts = line.answer is :waiting and line.review is not :withdrawn
  if counts and line.entry is :goods(goods) and goods.need_id == need.id {
    goods.quantity
  } else {
    0
  }
}

pub spec fn questioned_on(line: Line, need: Need) -> Int {
  counts = line.answer is :questioned and line.review is not :withdrawn
  if counts and line.entry is :goods(goods) and goods.need_id == need.id {
    goods.quantity
  } else {
    0
  }
}

pub spec fn paid_by(line: Line, bill_id: Str) -> Money {
  counts = line.review is not :withdrawn
  if counts and line.entry is :goods(goods) and goods.bill_id == bill_id { price(line) } else { 0 }
}

// ## One bill

pub spec fn unpaid_on(listed: SheetBill, lines: [Line]) -> Money {
  if listed.bill.cancellation is not none { return 0 }
  max(0, listed.bill.terms.amount - lines.sum(line => paid_by(line, listed.id)))
}

// ## A whole sheet

pub spec fn needed(essential: Essential, household: Household) -> Int {
  match essential.basis {
    :person => essential.quantity * (household.adults + household.children)
    :adult => essential.quantity * household.adults
    :child => essential.quantity * household.children
    :home => essential.quantity
  }
}

pub spec fn missing(need: Need, household: Household, lines: [Line]) -> Int {
  max(0, needed(need.essential, household) - lines.sum(line => filled_by(line, need)))
}

pub spec fn to_find(need: Need, household: Household, lines: [Line]) -> Int {
  max(0, missing(need, household, lines) - lines.sum(line => awaited_on(line, need)))
}

pub spec fn missing_cost(needs: [Need], household: Household, lines: [Line]) -> Money {
  needs.sum(need => need.essential.list_price * missing(need, household, lines))
}

pub spec fn unpaid(bills: [SheetBill], lines: [Line]) -> Money {
  bills.sum(listed => unpaid_on(listed, lines))
}

pub spec fn shortfall(
  allowance: Money,
  needs: [Need],
  household: Household,
  lines: [Line],
) -> Money {
  cost = needs.sum(need => need.essential.list_price * to_find(need, household, lines))
  max(0, cost - (allowance - lines.sum(line => taken_by(line))))
}

// How much withdrawing the line at this position would lower the shortfall, if it's still open.
pub spec fn warning(
  allowance: Money,
  needs: [Need],
  household: Household,
  lines: [Line],
  at: Int,
) -> Money {
  require 0 <= at < lines.size

  if lines[at].review is :accepted | :withdrawn { return 0 }
  without = shortfall(allowance, needs, household, lines.without(at))
  max(0, shortfall(allowance, needs, household, lines) - without)
}

pub spec fn short_by(
  allowance: Money,
  needs: [Need],
  household: Household,
  lines: [Line],
  bills: [SheetBill],
) -> Money {
  cost = needs.sum(need => need.essential.list_price * to_find(need, household, lines))
  available = max(0, allowance - lines.sum(line => taken_by(line)) - cost)
  max(0, unpaid(bills, lines) - available)
}

// How much less short the bills would be without the line at this position, if it's still open.
pub spec fn bills_warning(
  allowance: Money,
  needs: [Need],
  household: Household,
  lines: [Line],
  bills: [SheetBill],
  at: Int,
) -> Money {
  require 0 <= at < lines.size

  if lines[at].review is :accepted | :withdrawn { return 0 }
  without = short_by(allowance, needs, household, lines.without(at), bills)
  max(0, short_by(allowance, needs, household, lines, bills) - without)
}
