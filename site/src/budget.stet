// What a line's card and its forms know of their sheet.
import ../../share/money { Money }
import ../../share/shortfall { Effect, Gap, Outlook }
import ../../src/sheets { ShownNeed, ShownSheet }
import ../../src/shown_bills { ShownBill }
import ../../src/shown_lines { ShownLine }

// This leaves out the lines, so that a change to one needn't redraw every card. Nor could a form
// add them up, since the to-do list is only sent some of them.
pub data Budget {
  family_id: Text,
  needs: List<ShownNeed>,
  bills: List<ShownBill>,
  remaining: Money,
}

pub fn Budget.new(sheet: ShownSheet) -> Budget {
  Budget {
    family_id: sheet.id,
    needs: sheet.needs,
    bills: sheet.bills,
    remaining: sheet.figures.remaining,
  }
}

pub fn Budget.outlook(self, without: ShownLine?) -> Outlook {
  gaps = @needs.map(need => Gap {
    need_id: need.id,
    list_price: need.essential.list_price,
    count: need.to_find - need.spare,
  })

  whole = Outlook { remaining: @remaining, gaps, debts: @bills.map(bill => copy bill.debt) }
  line = without else return whole
  whole.minus(Effect(line.entry, line.is_questioned))
}
