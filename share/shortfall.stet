// Whether what remains would buy all that's still to find. The server works this out for a saved
// line, and a form for one that's being typed.
import ./entries { Entry }
import ./money { Amount, Money }

// How many of an essential are still to find. It's negative if there are spares, so that taking a
// line away again gives the right number.
pub data Gap { need_id: Text, list_price: Amount, count: Int }

pub data Outlook { remaining: Money, gaps: List<Gap> }

// What one line takes from what remains, and from what's still to find.
pub data Effect { cost: Money, need_id: Text? = none, quantity: Int = 0 }

pub fn Effect.new(entry: Entry, is_questioned: Bool) -> Effect {
  if entry is :goods(goods) and not is_questioned {
    Effect { cost: entry.cost(), need_id: goods.need_id, quantity: goods.quantity }
  } else {
    Effect { cost: entry.cost() }
  }
}

pub fn Effect.on(self, need_id: Str) -> Int {
  if @need_id == need_id { @quantity } else { 0 }
}

pub fn Outlook.plus(self, line: Effect) -> Outlook {
  Outlook {
    remaining: @remaining - line.cost,
    gaps: @gaps.map(gap => Gap { ..gap, count: gap.count - line.on(gap.need_id) }),
  }
}

pub fn Outlook.minus(self, line: Effect) -> Outlook {
  Outlook {
    remaining: @remaining + line.cost,
    gaps: @gaps.map(gap => Gap { ..gap, count: gap.count + line.on(gap.need_id) }),
  }
}

pub fn Outlook.shortfall(self) -> Money {
  max(0, @gaps.sum(gap => gap.list_price * max(0, gap.count)) - @remaining)
}

// How much one of the sheet's lines uses of the money for essentials.
pub fn Outlook.used_by(self, line: Effect) -> Money {
  max(0, @shortfall() - @minus(line).shortfall())
}
