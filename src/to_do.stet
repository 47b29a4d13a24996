// The lines that are waiting for someone, across all of their families.
import server/backend { User }
import ./access { Viewer }
import ./sheets { ShownSheet }
import ./state { State }

// Each sheet has only those lines. The family that has waited longest comes first.
export query list(user: User, db: State) -> List<ShownSheet> {
  claim succeeds and every sheet in result { sheet.has_true_sums(db) }

  in_order(all_waiting(db, access.viewers(db, access.of_user(user))))
}

// The proof in privacy.stet can follow a `map` with these claims, but not a loop.
fn all_waiting(db: State, viewers: [Viewer]) -> List<ShownSheet?> {
  proved require every it in viewers { identical(db.saved_family(it.family_id), some(it.family)) }
  claim result.size == viewers.size
  claim every i, viewer in viewers {
    waiting_for(db, viewer) returns _ and identical(result[i], waiting_for(db, viewer))
  }

  viewers.map(viewer => waiting_for(db, viewer))
}

pub fn waiting_for(db: State, viewer: Viewer) -> ShownSheet? {
  proved require identical(db.saved_family(viewer.family_id), some(viewer.family))
  claim if result is some(shown) { shown.has_true_sums(db) }

  if viewer.turn_count(db) == 0 { return none }
  with_only_my_lines(sheets.show(db, viewer))
}

fn with_only_my_lines(take sheet: ShownSheet) -> ShownSheet {
  sheet.lines.retain(line => line.is_my_turn)
  sheet
}

fn in_order(waiting: [ShownSheet?]) -> List<ShownSheet> {
  waiting.filter_map(sheet => copy sheet).sorted_by(sheet => waiting_since(sheet))
}

fn waiting_since(sheet: ShownSheet) -> Moment {
  last_steps = sheet.lines.filter_map(line => line.history.last()?.at)
  last_steps.min()
    else panic("a sheet is only listed if it has a line, and every line has a history")
}

export query count(user: User, db: State) -> Int {
  access.viewers(db, access.of_user(user)).sum(viewer => viewer.turn_count(db))
}
