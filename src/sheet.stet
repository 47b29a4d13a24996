// The sums on a family's sheet: what's held back for essentials, kept for bills, and free.
part sheet_proofs

import ../share/entries { Entry }
import ../share/money { Amount, Money }
import ../share/needs { Household, Need }
import ../share/shortfall { Debt, Effect, Gap, Outlook, Shortage }
import ./bill { SheetBill, Standing }
import ./line { Answer, Line }
import ./sheet_spec

pub data Sheet {
  allowance: Amount,
  household: Household,
  needs: List<Need>,
  lines: List<Line>,
  bills: List<SheetBill>,
}

// ## Essentials

// How many of a need the line says were brought, whether or not the family agrees.
fn brought(line: Line, need_id: Str) -> Int {
  if line.review is :withdrawn { return 0 }
  if line.entry is :goods(goods) and goods.need_id == need_id { goods.quantity } else { 0 }
}

pub fn Sheet.count(self, need: Need, answer: Answer) -> Int {
  claim result == match answer {
    :waiting => @lines.sum(line => sheet_spec.awaited_on(line, need))
    :confirmed => @lines.sum(line => sheet_spec.filled_by(line, need))
    :questioned => @lines.sum(line => sheet_spec.questioned_on(line, need))
  }

  @lines.sum(line => if line.answer == answer { brought(line, need.id) } else { 0 })
}

// Only the family's tick fills a need, and it does so whether the goods were bought or donated.
pub fn Sheet.missing(self, need: Need) -> Int {
  claim result == sheet_spec.missing(need, @household, @lines)

  max(0, need.essential.needed_by(@household) - @count(need, :confirmed))
}

// ## Bills

pub fn pays(line: Line, bill_id: Str) -> Bool {
  line.entry is :goods(goods) and goods.bill_id == bill_id
}

fn Sheet.paid(self, bill_id: Str) -> Money {
  claim result == @lines.sum(line => sheet_spec.paid_by(line, bill_id))

  @lines.sum(line => if pays(line, bill_id) { charge(line) } else { 0 })
}

pub fn Sheet.unpaid_on(self, listed: SheetBill) -> Money {
  claim result == sheet_spec.unpaid_on(listed, @lines)

  if listed.bill.cancellation is not none { return 0 }
  max(0, listed.bill.terms.amount - @paid(listed.id))
}

pub fn Sheet.unpaid(self) -> Money {
  claim result == sheet_spec.unpaid(@bills, @lines)

  @bills.sum(listed => @unpaid_on(listed))
}

pub fn Sheet.standing(self, listed: SheetBill) -> Standing {
  // A family is only told that a bill is paid if payments that they confirmed cover all of it.
  claim if result is :paid {
    listed.bill.terms.amount <= @lines.sum(line => if line.answer is :confirmed {
      sheet_spec.paid_by(line, listed.id)
    } else {
      0
    })
  }

  if listed.bill.cancellation is not none { return :cancelled }
  if @lines.any(line => pays(line, listed.id) and line.has_open_question()) { return :questioned }
  if @unpaid_on(listed) > 0 { return :due }
  accepted = @lines.sum(line => if pays(line, listed.id) { spent(line) } else { 0 })
  if accepted < listed.bill.terms.amount { :being_checked } else { :paid }
}

// ## Money

// What a line takes from the allowance. It does so from the moment that it's entered, or else money
// that had been spent could be handed over as well.
pub fn charge(line: Line) -> Money {
  if line.review is :withdrawn { 0 } else { line.entry.cost() }
}

fn spent(line: Line) -> Money {
  if line.review is :accepted and line.entry is :goods(_) { charge(line) } else { 0 }
}

fn handed_over(line: Line) -> Money {
  if line.review is :accepted and line.entry is :handover(_) { charge(line) } else { 0 }
}

fn being_checked(line: Line) -> Money {
  if line.review is :accepted { 0 } else { charge(line) }
}

pub data Figures {
  allowance: Money,
  spent: Money,
  handed_over: Money,
  being_checked: Money,
  remaining: Money,
  missing_cost: Money,  // what the missing essentials come to at their list prices
  held_back: Money,
  has_bills: Bool,
  unpaid: Money,
  kept_for_bills: Money,
  free: Money,
}

pub fn Sheet.remaining(self) -> Money {
  claim result == @allowance - @lines.sum(line => sheet_spec.taken_by(line))

  @allowance - @lines.sum(charge)
}

pub fn Sheet.missing_cost(self) -> Money {
  claim result == sheet_spec.missing_cost(@needs, @household, @lines)

  @needs.sum(need => need.essential.list_price * @missing(need))
}

pub fn Sheet.figures(self) -> Figures {
  // The amount held back is the missing quantities times their list prices, capped at what remains.
  claim result.missing_cost == sheet_spec.missing_cost(@needs, @household, @lines)
  claim result.held_back == min(result.missing_cost, result.remaining)

  // What's kept for bills is all that's unpaid, capped at what remains after that.
  claim result.unpaid == sheet_spec.unpaid(@bills, @lines)
  claim result.kept_for_bills == min(result.unpaid, result.remaining - result.held_back)

  // Each line is charged just what's written on it, under the right heading.
  claim result.spent == @lines.sum(line => sheet_spec.spent_on(line))
  claim result.handed_over == @lines.sum(line => sheet_spec.handed_over_on(line))
  claim result.being_checked == @lines.sum(line => sheet_spec.being_checked_on(line))

  // Every cent of the allowance is accounted for.
  claim result.allowance == @allowance
  claim result.spent + result.handed_over + result.being_checked + result.remaining == @allowance
  claim result.held_back + result.kept_for_bills + result.free == result.remaining

  // Nothing is called free unless what's left without it would buy everything that's missing, and
  // pay every bill.
  claim result.free == 0 or result.remaining - result.free >= @missing_cost() + @unpaid()

  // A family whose sheet is within its allowance is never told that they owe money.
  claim if result.remaining >= 0 { result.held_back >= 0 and result.free >= 0 }
  claim result.kept_for_bills >= 0

  // Nothing is kept from a family that has all of its essentials, apart from what it has to pay.
  claim if result.remaining >= 0 and every need in @needs { @missing(need) == 0 } {
    result.free == max(0, result.remaining - @unpaid())
  }

  // On a sheet with no bills, all that isn't held back is free.
  claim if @bills.is_empty() { result.free == result.remaining - result.held_back }

  (remaining, missing_cost, unpaid) = (@remaining(), @missing_cost(), @unpaid())
  held_back = min(missing_cost, remaining)
  kept_for_bills = min(unpaid, remaining - held_back)
  Figures {
    allowance: @allowance,
    spent: @lines.sum(spent),
    handed_over: @lines.sum(handed_over),
    being_checked: @lines.sum(being_checked),
    remaining,
    missing_cost,
    held_back,
    has_bills: not @bills.is_empty(),
    unpaid,
    kept_for_bills,
    free: remaining - held_back - kept_for_bills,
  }
}

// The most that one more entry may cost. If it corrects a handover, that money has already gone, so
// the same amount may be written again even though less is free by now.
pub fn Sheet.limit_for(self, entry: Entry, replaced: read Entry?) -> Money {
  if entry is :goods(_) { return @remaining() }
  free = @figures().free
  if replaced is some(:handover(earlier)) { max(free, earlier.amount) } else { free }
}

// ## Running short

pub fn Sheet.gap(self, need: Need) -> Gap {
  claim is_gap(result, need, @household, @lines)

  covered = @count(need, :confirmed) + @count(need, :waiting)
  Gap {
    need_id: need.id,
    list_price: need.essential.list_price,
    count: need.essential.needed_by(@household) - covered,
  }
}

pub fn Sheet.debt(self, listed: SheetBill) -> Debt {
  claim is_debt(result, listed, @lines)

  Debt {
    bill_id: listed.id,
    balance: listed.bill.terms.amount - @paid(listed.id),
    is_cancelled: listed.bill.cancellation is not none,
  }
}

fn Sheet.outlook(self) -> Outlook {
  claim @has_outlook(result, @lines)

  Outlook {
    remaining: @remaining(),
    gaps: @needs.map(need => @gap(need)),
    debts: @bills.map(listed => @debt(listed)),
  }
}

pub fn Sheet.short_by(self) -> Money {
  claim result == sheet_spec.short_by(@allowance, @needs, @household, @lines, @bills)

  if @bills.is_empty() { return 0 }
  outlook = @outlook()
  proof shortage_is_true(self, outlook, @lines)
  outlook.shortage().bills
}

// How much each line uses of the money for essentials, and of the money for bills.
pub fn Sheet.warnings(self) -> List<Shortage> {
  claim result.size == @lines.size
  claim every i, warning in result {
    warning.essentials == sheet_spec.warning(@allowance, @needs, @household, @lines, i)
      and warning.bills
        == sheet_spec.bills_warning(@allowance, @needs, @household, @lines, @bills, i)
  }

  // Nobody is blamed for more than a line cost, or for a donation.
  claim every i, warning in result { warning.essentials + warning.bills <= @lines[i].entry.cost() }

  // Nor for bills that there aren't.
  claim if @bills.is_empty() {
    every warning in result { warning.bills == 0 }
  }

  outlook = @outlook()
  List.filled_by(@lines.size, i => @warning(outlook, i))
}

fn Sheet.warning(self, outlook: Outlook, at: Int) -> Shortage {
  proved require 0 <= at < @lines.size and @has_outlook(outlook, @lines)
  claim result.essentials == sheet_spec.warning(@allowance, @needs, @household, @lines, at)
  claim result.bills == sheet_spec.bills_warning(@allowance, @needs, @household, @lines, @bills, at)
  claim result.essentials + result.bills <= @lines[at].entry.cost()

  line = @lines[at]
  if line.review is :accepted | :withdrawn { return Shortage {} }
  effect = Effect(line.entry, line.answer is :questioned)
  proof minus_is_withdrawing(self, outlook, at, effect)
  proof uses_no_more_than_it_cost(outlook, effect)
  proof shortage_is_true(self, outlook, @lines)
  proof shortage_is_true(self, outlook.minus(effect), @lines.without(at))
  outlook.used_by(effect)
}
