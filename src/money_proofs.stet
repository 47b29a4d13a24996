// What saving a line does to its sheet's sums. The proofs of the rules about money rest on this.
part of state

pub spec fn State.taken(self, family_id: Str) -> Money {
  opaque

  claim result == 0 or any key: (Text, Text) { key.0 == family_id and @lines.row(key) is not none }

  prove if @saved_rows(family_id).first() is some(row) {
    row.0.0 == family_id and @lines.row(row.0) is not none
  }

  @saved_lines(family_id).sum(line => taken_by(line))
}

// A sheet never comes to more than its allowance, and nothing is charged to one that isn't open.
pub spec fn State.is_within_allowances(self) -> Bool {
  every id: Text { @taken(id) <= (@saved_family(id)?.details.allowance else 0) }
}

pub proof fn a_new_server_is_within_allowances() { claim State {}.is_within_allowances() }

// Adds a line, or replaces the one with this id. Save lines through this, so that the proofs of
// the rules about money can follow the sums.
pub fn State.put_line(edit self, family_id: Str, id: Str, line: Line) {
  claim identical(self, State { ..old self, lines: @lines })
  claim @lines.differs_only_at((old self).lines, (family_id, id))
  claim @lines.row((family_id, id)) is some(row)
    and row.owner == family_id
    and identical(inside(row), line)

  // It only moves its own sheet's total, and by just that line's share.
  spec others = (old self).other_lines(family_id, id).sum(it => taken_by(it))
  claim @taken(family_id)
    == (old self).taken(family_id) - (old self).taken_by_line(family_id, id) + taken_by(line)
  claim @taken(family_id) == others + taken_by(line)
  claim every other_id: Text {
    other_id == family_id or @taken(other_id) == (old self).taken(other_id)
  }

  claim every other_id: Text {
    other_id == family_id or identical(@saved_rows(other_id), (old self).saved_rows(other_id))
  }

  // A handover fills no need.
  claim if line.entry is :handover(_) and @saved_family(family_id) is some(family) {
    family.missing_cost(@saved_lines(family_id))
      == family.missing_cost((old self).other_lines(family_id, id))
  }

  // Nor does it pay a bill.
  claim if line.entry is :handover(_) {
    sheet_spec.unpaid(@saved_bills(family_id), @saved_lines(family_id))
      == sheet_spec.unpaid((old self).saved_bills(family_id), (old self).other_lines(family_id, id))
  }

  @lines.put((family_id, id), Private(family_id, line))
  proof other_sheets_stay(old self, self, family_id, id)
  proof sum_splits(old self, family_id, id, it => taken_by(it).units)
  proof sum_moves(old self, self, family_id, id, it => taken_by(it).units)
  proof {
    if line.entry is :handover(_) and @saved_family(family_id) is some(family) {
      a_handover_fills_nothing(old self, self, family_id, id, family)
    }

    if line.entry is :handover(_) {
      a_handover_pays_nothing(old self, self, family_id, id, @saved_bills(family_id))
    }
  }
}

spec fn Family.missing_cost(self, lines: [Line]) -> Money {
  sheet_spec.missing_cost(@needs, @details.household, lines)
}

spec fn State.taken_by_line(self, family_id: Str, id: Str) -> Money {
  if @lines.row((family_id, id)) is some(row) { taken_by(inside(row)) } else { 0 }
}

proof fn a_handover_fills_nothing(
  before: State,
  after: State,
  family_id: Str,
  id: Str,
  family: Family,
) {
  require after.lines.differs_only_at(before.lines, (family_id, id))
  require after.saved_line(family_id, id)?.entry is some(:handover(_))

  spec lines = after.saved_lines(family_id)
  spec others = before.other_lines(family_id, id)
  claim family.missing_cost(lines) == family.missing_cost(others)

  household = family.details.household
  prove every need in family.needs {
    sheet_spec.missing(need, household, lines) == sheet_spec.missing(need, household, others)
  } by {
    sum_splits(before, family_id, id, it => filled_by(it, need))
    sum_moves(before, after, family_id, id, it => filled_by(it, need))
  }
}

proof fn a_handover_pays_nothing(
  before: State,
  after: State,
  family_id: Str,
  id: Str,
  bills: [SheetBill],
) {
  require after.lines.differs_only_at(before.lines, (family_id, id))
  require after.saved_line(family_id, id)?.entry is some(:handover(_))

  spec lines = after.saved_lines(family_id)
  spec others = before.other_lines(family_id, id)
  claim sheet_spec.unpaid(bills, lines) == sheet_spec.unpaid(bills, others)

  prove every listed in bills {
    sheet_spec.unpaid_on(listed, lines) == sheet_spec.unpaid_on(listed, others)
  } by {
    sum_splits(before, family_id, id, it => sheet_spec.paid_by(it, listed.id).units)
    sum_moves(before, after, family_id, id, it => sheet_spec.paid_by(it, listed.id).units)
  }
}

// ## Any sum over a family's lines

spec fn State.share(self, family_id: Str, id: Str, amount: fn(Line) -> Int) -> Int {
  if @lines.row((family_id, id)) is some(row) { amount(inside(row)) } else { 0 }
}

proof fn sum_splits(db: State, family_id: Str, id: Str, amount: fn(Line) -> Int) {
  claim db.saved_lines(family_id).sum(amount)
    == db.other_lines(family_id, id).sum(amount) + db.share(family_id, id, amount)

  rows = db.lines.entries()
  sum_over_table(db, family_id, amount)
  prove db.other_lines(family_id, id).sum(amount)
    == db.saved_rows(family_id).sum(row => if row.0.1 != id { amount(inside(row.1)) } else { 0 })
  prove db.other_lines(family_id, id).sum(amount)
    == rows.sum(row => if row.0.0 == family_id and row.0.1 != id {
      amount(inside(row.1))
    } else {
      0
    })

  if rows.find_where(row => row.0.0 == family_id and row.0.1 == id) is some(at) {
    sum_differs_at(
      rows,
      at,
      row => if row.0.0 == family_id { amount(inside(row.1)) } else { 0 },
      row => if row.0.0 == family_id and row.0.1 != id { amount(inside(row.1)) } else { 0 },
    )
  }
}

proof fn sum_moves(before: State, after: State, family_id: Str, id: Str, amount: fn(Line) -> Int) {
  require after.lines.differs_only_at(before.lines, (family_id, id))
  claim after.saved_lines(family_id).sum(amount) - after.share(family_id, id, amount)
    == before.saved_lines(family_id).sum(amount) - before.share(family_id, id, amount)

  sum_over_table(before, family_id, amount)
  sum_over_table(after, family_id, amount)
  total_moves(before, after, family_id, id, amount)
}

// The prover follows a sum in this form through an edit of the table.
spec fn State.total(self, family_id: Str, amount: fn(Line) -> Int) -> Int {
  @lines.entries().sum(row => if row.0.0 == family_id { amount(inside(row.1)) } else { 0 })
}

proof fn sum_over_table(db: State, family_id: Str, amount: fn(Line) -> Int) {
  claim db.saved_lines(family_id).sum(amount) == db.total(family_id, amount)
}

proof fn total_moves(
  before: State,
  after: State,
  family_id: Str,
  id: Str,
  amount: fn(Line) -> Int,
) {
  require after.lines.differs_only_at(before.lines, (family_id, id))
  claim after.total(family_id, amount) - after.share(family_id, id, amount)
    == before.total(family_id, amount) - before.share(family_id, id, amount)
}

proof fn other_sheets_stay(before: State, after: State, family_id: Str, id: Str) {
  require after.lines.differs_only_at(before.lines, (family_id, id))
  claim every other_id: Text {
    other_id == family_id or identical(after.saved_rows(other_id), before.saved_rows(other_id))
  }
}
