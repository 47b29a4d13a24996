// Whether what remains would buy all that's still to find, and then pay the bills. The server works
// this out for a saved line, and a form for one that's being typed.
import ./entries { Entry }
import ./money { Amount, Money }

// How many of an essential are still to find. It's negative if there are spares, so that taking a
// line away again gives the right number.
pub data Gap { need_id: Text, list_price: Amount, count: Int }

// A bill's amount less its payments, which is negative in the same way if it's overpaid.
pub data Debt { bill_id: Text, balance: Money, is_cancelled: Bool }

pub fn Debt.unpaid(self) -> Money {
  if @is_cancelled { 0 } else { max(0, @balance) }
}

pub data Outlook { remaining: Money, gaps: List<Gap>, debts: List<Debt> }

// What one line takes from what remains, from what's still to find, and from a bill.
pub data Effect { cost: Money, need_id: Text? = none, quantity: Int = 0, bill_id: Text? = none }

pub fn Effect.new(entry: Entry, is_questioned: Bool) -> Effect {
  (cost, bill_id) = (entry.cost(), entry.bill_id())
  if entry is :goods(goods) and not is_questioned {
    Effect { cost, need_id: goods.need_id, quantity: goods.quantity, bill_id }
  } else {
    Effect { cost, bill_id }
  }
}

pub fn Effect.on(self, need_id: Str) -> Int {
  if @need_id == need_id { @quantity } else { 0 }
}

pub fn Effect.toward(self, bill_id: Str) -> Money {
  if @bill_id == bill_id { @cost } else { 0 }
}

pub fn Outlook.plus(self, line: Effect) -> Outlook {
  Outlook {
    remaining: @remaining - line.cost,
    gaps: @gaps.map(gap => Gap { ..gap, count: gap.count - line.on(gap.need_id) }),
    debts: @debts.map(debt => Debt { ..debt, balance: debt.balance - line.toward(debt.bill_id) }),
  }
}

pub fn Outlook.minus(self, line: Effect) -> Outlook {
  Outlook {
    remaining: @remaining + line.cost,
    gaps: @gaps.map(gap => Gap { ..gap, count: gap.count + line.on(gap.need_id) }),
    debts: @debts.map(debt => Debt { ..debt, balance: debt.balance + line.toward(debt.bill_id) }),
  }
}

// An amount of the money for essentials, and one of the money for bills.
pub data Shortage { essentials: Money = 0, bills: Money = 0 }

// The shortfall, and how short the bills are.
pub fn Outlook.shortage(self) -> Shortage {
  left = @remaining - @gaps.sum(gap => gap.list_price * max(0, gap.count))
  Shortage {
    essentials: max(0, -left),
    bills: max(0, @debts.sum(debt => debt.unpaid()) - max(0, left)),
  }
}

// How much one of the sheet's lines uses of the money for essentials, and of the money for bills.
pub fn Outlook.used_by(self, line: Effect) -> Shortage {
  (now, without) = (@shortage(), @minus(line).shortage())
  Shortage {
    essentials: max(0, now.essentials - without.essentials),
    bills: max(0, now.bills - without.bills),
  }
}
