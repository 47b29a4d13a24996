// Finding one family's rows, and the words that claims use for them.
part of state

pub type LineRow = ((Text, Text), Private<Line>)
pub type BillRow = ((Text, Text), Private<Bill>)

// The rows are still private, so it takes a Viewer to read them.
pub fn State.line_rows(self, family_id: Str) -> List<LineRow> {
  // It finds each of the family's lines once, in order, and nobody else's.
  claim identical(result, @saved_rows(family_id))

  rows = @lines.all().under(family_id).to_list()
  prove every i in 1..rows.size { rows[i - 1].0 < rows[i].0 }
  prove every row in rows {
    row.0.0 == family_id and identical(@lines.row(row.0), some(row.1))
  }

  prove every saved in @saved_rows(family_id) {
    any row in rows { row.0 == saved.0 }
  }

  proof same_members_sorted(rows, @saved_rows(family_id), (a, b) => a.0 < b.0)
  rows
}

pub spec fn State.saved_rows(self, family_id: Str) -> [LineRow] {
  @lines.entries().filter(row => row.0.0 == family_id)
}

pub spec fn State.saved_lines(self, family_id: Str) -> [Line] {
  @saved_rows(family_id).map(row => inside(row.1))
}

pub spec fn State.other_lines(self, family_id: Str, id: Str) -> [Line] {
  claim if @lines.row((family_id, id)) is none { identical(result, @saved_lines(family_id)) }

  @saved_rows(family_id).filter(row => row.0.1 != id).map(row => inside(row.1))
}

pub spec fn State.saved_line(self, family_id: Str, id: Str) -> Line? {
  inside(try @lines.row((family_id, id)))
}

pub fn State.bill_rows(self, family_id: Str) -> List<BillRow> {
  // It finds each of the family's bills once, in order, and nobody else's.
  claim identical(result, @saved_bill_rows(family_id))

  rows = @bills.all().under(family_id).to_list()
  prove every i in 1..rows.size { rows[i - 1].0 < rows[i].0 }
  prove every row in rows {
    row.0.0 == family_id and identical(@bills.row(row.0), some(row.1))
  }

  prove every saved in @saved_bill_rows(family_id) {
    any row in rows { row.0 == saved.0 }
  }

  proof same_members_sorted(rows, @saved_bill_rows(family_id), (a, b) => a.0 < b.0)
  rows
}

pub spec fn State.saved_bill_rows(self, family_id: Str) -> [BillRow] {
  @bills.entries().filter(row => row.0.0 == family_id)
}

pub spec fn State.saved_bills(self, family_id: Str) -> [SheetBill] {
  @saved_bill_rows(family_id).map(row => SheetBill { id: row.0.1, bill: inside(row.1) })
}

pub spec fn State.saved_bill(self, family_id: Str, id: Str) -> Bill? {
  inside(try @bills.row((family_id, id)))
}

pub spec fn State.saved_family(self, family_id: Str) -> Family? {
  inside(try @families.row(family_id))
}

// A claim never runs, so it may look inside any row.
pub spec fn inside<T: Copy>(row: Private<T>) -> T {
  row.read(private_rows.read_as(row.owner)) else never
}
