// The lines and bills that are waiting for someone, across all of their families.
import time
import server/backend { User }
import ./access { Viewer }
import ./sheets { ShownSheet }
import ./shown_bills { ShownBill }
import ./state { State }

// Each sheet has only those lines. The family that has waited longest comes first.
export query list(user: User, db: State) -> List<ShownSheet> {
  claim succeeds and every sheet in result { sheet.has_true_sums(db) }

  in_order(all_waiting(db, access.viewers(db, access.of_user(user))))
}

// The proof in privacy.stet can follow a `map` with these claims, but not a loop.
fn all_waiting(db: State, viewers: [Viewer]) -> List<ShownSheet?> {
  proved require every it in viewers { identical(db.saved_family(it.family_id), some(it.family)) }
  claim result.size == viewers.size
  claim every i, viewer in viewers {
    waiting_for(db, viewer) returns _ and identical(result[i], waiting_for(db, viewer))
  }

  viewers.map(viewer => waiting_for(db, viewer))
}

pub fn waiting_for(db: State, viewer: Viewer) -> ShownSheet? {
  proved require identical(db.saved_family(viewer.family_id), some(viewer.family))
  claim if result is some(shown) { shown.has_true_sums(db) }

  if viewer.turn_count(db) == 0 { return none }
  with_only_my_lines(sheets.show(db, viewer))
}

fn with_only_my_lines(take sheet: ShownSheet) -> ShownSheet {
  sheet.lines.retain(line => line.is_my_turn)
  sheet
}

fn in_order(waiting: [ShownSheet?]) -> List<ShownSheet> {
  waiting.filter_map(sheet => copy sheet).sorted_by(sheet => waiting_since(sheet))
}

fn waiting_since(sheet: ShownSheet) -> Moment {
  last_steps = sheet.lines.filter_map(line => line.history.last()?.at)
  last_steps.min()
    else panic("a sheet is only listed if it has a line, and every line has a history")
}

// ## Bills

const days_of_notice = 7

pub data DueBill { family_id: Text, family: Text, bill: ShownBill }

// A caseworker's bills to pay, earliest due first. `today` is their own date.
export query bills(user: User, db: State, today: time.Date) -> List<DueBill> {
  by_due_date(all_due(db, access.viewers(db, access.of_user(user)), today))
}

// The proof in privacy.stet needs these claims to follow the `map`.
fn all_due(db: State, viewers: [Viewer], today: time.Date) -> List<List<DueBill>> {
  claim result.size == viewers.size
  claim every i, viewer in viewers {
    due_bills(db, viewer, today) returns _ and identical(result[i], due_bills(db, viewer, today))
  }

  viewers.map(viewer => due_bills(db, viewer, today))
}

fn by_due_date(due: [List<DueBill>]) -> List<DueBill> {
  due.flat_map(it => copy it).sorted_by(it => it.bill.terms.due)
}

pub fn due_bills(db: State, viewer: Viewer, today: time.Date) -> List<DueBill> {
  // This saves reading the lines of most sheets.
  if not viewer.pays_bills() or not viewer.bills(db).any(it => is_near(it.bill.terms.due, today)) {
    return []
  }

  shown_bills.all(db, viewer, viewer.sheet(db))
    .filter(bill => bill.unpaid > 0 and is_near(bill.terms.due, today))
    .map(bill => DueBill { family_id: viewer.family_id, family: viewer.family.details.name, bill })
}

fn is_near(due: time.Date, today: time.Date) -> Bool {
  Int(due.day_number()) - Int(today.day_number()) <= days_of_notice
}

// ## Both

export query count(user: User, db: State, today: time.Date) -> Int {
  viewers = access.viewers(db, access.of_user(user))
  viewers.sum(viewer => viewer.turn_count(db)) + all_due(db, viewers, today).sum(due => due.size)
}
