// The lines that are waiting for someone, across all of their families.
import server/backend { User }
import ./access
import ./sheets { ShownSheet }
import ./state { State }

// Each sheet has only those lines. The family that has waited longest comes first.
export query list(user: User, db: State) -> List<ShownSheet> {
  claim succeeds and every sheet in result { sheet.has_true_sums(db) }

  var waiting = List<ShownSheet>()
  for viewer in access.viewers(db, access.of_user(user)) {
    if viewer.turn_count(db) == 0 { continue }
    var sheet = sheets.show(db, viewer)
    sheet.lines.retain(line => line.is_my_turn)
    waiting.push(sheet)
  }

  waiting.sorted_by(sheet => waiting_since(sheet))
}

fn waiting_since(sheet: ShownSheet) -> Moment {
  last_steps = sheet.lines.filter_map(line => line.history.last()?.at)
  last_steps.min()
    else panic("a sheet is only listed if it has a line, and every line has a history")
}

export query count(user: User, db: State) -> Int {
  access.viewers(db, access.of_user(user)).sum(viewer => viewer.turn_count(db))
}
