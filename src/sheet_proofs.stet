// The lemmas behind sheet.stet's claims, and what's proved about adding a line. None of this runs.
part of sheet

// ## Running short

spec fn is_debt(debt: Debt, listed: SheetBill, lines: [Line]) -> Bool {
  debt.bill_id == listed.id
    and debt.is_cancelled == (listed.bill.cancellation is not none)
    and debt.balance
      == listed.bill.terms.amount - lines.sum(line => sheet_spec.paid_by(line, listed.id))
}

spec fn is_gap(gap: Gap, need: Need, household: Household, lines: [Line]) -> Bool {
  gap.need_id == need.id
    and gap.list_price == need.essential.list_price
    and gap.count
      == sheet_spec.needed(need.essential, household)
        - lines.sum(line => sheet_spec.filled_by(line, need))
        - lines.sum(line => sheet_spec.awaited_on(line, need))
}

// Whether that's the outlook of this sheet, with these lines on it.
spec fn Sheet.has_outlook(self, outlook: Outlook, lines: [Line]) -> Bool {
  outlook.remaining == @allowance - lines.sum(line => sheet_spec.taken_by(line))
    and outlook.gaps.size == @needs.size
    and every i, need in @needs { is_gap(outlook.gaps[i], need, @household, lines) }
    and outlook.debts.size == @bills.size
    and every i, listed in @bills { is_debt(outlook.debts[i], listed, lines) }
}

proof fn minus_is_withdrawing(sheet: Sheet, outlook: Outlook, at: Int, effect: Effect) {
  require 0 <= at < sheet.lines.size and sheet.lines[at].review is not :withdrawn
  require effect == Effect(sheet.lines[at].entry, sheet.lines[at].answer is :questioned)
  require sheet.has_outlook(outlook, sheet.lines)
  claim sheet.has_outlook(outlook.minus(effect), sheet.lines.without(at))
}

proof fn shortage_is_true(sheet: Sheet, outlook: Outlook, lines: [Line]) {
  require sheet.has_outlook(outlook, lines)
  claim outlook.shortage().essentials
    == sheet_spec.shortfall(sheet.allowance, sheet.needs, sheet.household, lines)
  claim outlook.shortage().bills
    == sheet_spec.short_by(sheet.allowance, sheet.needs, sheet.household, lines, sheet.bills)

  prove every i, listed in sheet.bills {
    outlook.debts[i].unpaid() == sheet_spec.unpaid_on(listed, lines)
  }

  prove outlook.debts.sum(debt => debt.unpaid()) == sheet_spec.unpaid(sheet.bills, lines)
}

proof fn uses_no_more_than_it_cost(outlook: Outlook, line: Effect) {
  require line.cost >= 0 and line.quantity >= 0
  claim outlook.used_by(line).essentials + outlook.used_by(line).bills <= line.cost

  if outlook.minus(line) returns without {
    prove outlook.debts.sum(debt => debt.unpaid()) <= without.debts.sum(debt => debt.unpaid())
    prove outlook.gaps.sum(gap => gap.list_price * max(0, gap.count))
      <= without.gaps.sum(gap => gap.list_price * max(0, gap.count))
  }
}

// ## What one more line does

// Paying up to what's unpaid on a bill never changes what's free. A bill's id is its key in the
// store, so no other has it.
pub proof fn payments_leave_what_is_free(before: Sheet, after: Sheet, line: Line, at: Int) {
  require 0 <= at < before.bills.size
  require every i, other in before.bills { i == at or other.id != before.bills[at].id }
  require line.entry is :goods(goods)
    and goods.bill_id == before.bills[at].id
    and goods.need_id is none
  require line.entry.cost() <= before.unpaid_on(before.bills[at])
  require identical(after, Sheet { ..before, lines: after.lines })
    and after.lines == before.lines + [line]
  claim after.figures().free == before.figures().free

  prove every need in before.needs { after.missing(need) == before.missing(need) }
  prove after.missing_cost() == before.missing_cost()
  prove every i, listed in before.bills {
    sheet_spec.unpaid_on(listed, after.lines)
      == sheet_spec.unpaid_on(listed, before.lines) - if i == at { charge(line) } else { 0 }
  }

  sum_differs_at(
    before.bills,
    at,
    listed => sheet_spec.unpaid_on(listed, before.lines).units,
    listed => sheet_spec.unpaid_on(listed, after.lines).units,
  )
  prove after.unpaid() == before.unpaid() - charge(line)
  prove after.remaining() == before.remaining() - charge(line)
}

// Nothing that the staff write can make an essential stop being missing, without the family's tick.
pub proof fn only_a_tick_fills_a_need(before: Sheet, after: Sheet, line: Line, need: Need) {
  require line.answer is not :confirmed
  require after.household == before.household and after.lines == before.lines + [line]
  claim after.missing(need) == before.missing(need)
}

// Goods that the family has confirmed fill their need one for one, whether bought or donated.
pub proof fn confirmed_goods_fill_a_need(before: Sheet, after: Sheet, line: Line, need: Need) {
  require line.answer is :confirmed and line.review is not :withdrawn
  require after.household == before.household and after.lines == before.lines + [line]
  claim if line.entry is :goods(goods) and goods.need_id == need.id {
    after.missing(need) == max(0, before.missing(need) - goods.quantity)
  }
}

// A donation leaves as much of the allowance as there was, whatever has been said about it.
pub proof fn donations_cost_nothing(before: Sheet, after: Sheet, donation: Line) {
  require donation.entry.is_donation()
  require after.allowance == before.allowance and after.lines == before.lines + [donation]
  claim after.remaining() == before.remaining()
}

// Goods for one essential leave the others as they were, and so does anything that isn't listed.
pub proof fn other_lines_fill_nothing(before: Sheet, after: Sheet, line: Line, need: Need) {
  require not (line.entry is :goods(goods) and goods.need_id == need.id)
  require after.household == before.household and after.lines == before.lines + [line]
  claim after.missing(need) == before.missing(need)
}

// Wherever it is on the sheet, a withdrawn line fills nothing and costs nothing.
pub proof fn withdrawn_lines_count_for_nothing(sheet: Sheet, rest: Sheet, at: Int, need: Need) {
  require 0 <= at < sheet.lines.size and sheet.lines[at].review is :withdrawn
  require identical(rest, Sheet { ..sheet, lines: rest.lines })
    and rest.lines == sheet.lines.without(at)
  claim sheet.missing(need) == rest.missing(need) and sheet.remaining() == rest.remaining()
}
