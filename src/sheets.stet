// A family's sheet as its screens show it, and the list of those that someone may see.
import time
import server/backend { User }
import ../share/money { Money }
import ../share/needs { Essential, Need }
import ./access { Part, Viewer }
import ./account
import ./essentials
import ./sheet { Figures, Sheet }
import ./shown_lines { ShownLine }
import ./state { Details, State }

pub data ShownNeed {
  key id: Text,
  essential: Essential,
  needed: Int,
  missing: Int,
  unconfirmed: Int,  // how many of the missing ones are on the sheet, but haven't been ticked
  missing_cost: Money,
}

// The agency's list, if it has changed since it was copied, and what it would hold back.
pub data NewerList { needs: List<Need>, held_back: Money }

pub data ShownSheet {
  id: Text,
  details: Details,
  caseworker: Text,
  part: Part,
  figures: Figures,
  needs: List<ShownNeed>,
  lines: List<ShownLine>,
  newer_list: NewerList?,
}

export query get(user: User, db: State, id: Text) -> ShownSheet {
  show(db, access.viewer(db, access.of_user(user), id))
}

// This is none for the staff.
export query own(user: User, db: State) -> ShownSheet? {
  show(db, access.viewer(db, access.of_user(user), try db.family_of(user.id)))
}

pub fn show(db: State, viewer: Viewer) -> ShownSheet {
  sheet = viewer.sheet(db)
  ShownSheet {
    id: viewer.family_id,
    details: viewer.family.details,
    caseworker: account.name_of(db, viewer.family.details.caseworker_id),
    part: viewer.part,
    figures: sheet.figures(),
    needs: sheet.needs.map(need => show_need(sheet, need)).filter(need => need.needed > 0),
    lines: shown_lines.all(db, viewer),
    newer_list: if viewer.part is :supervisor { newer_list(db, sheet) } else { none },
  }
}

fn newer_list(db: State, sheet: Sheet) -> NewerList? {
  needs = essentials.as_needs(db)
  if needs == sheet.needs or needs.is_empty() { return none }
  NewerList { needs, held_back: Sheet { ..sheet, needs }.figures().held_back }
}

fn show_need(sheet: Sheet, need: Need) -> ShownNeed {
  missing = sheet.missing(need)
  ShownNeed {
    id: need.id,
    essential: need.essential,
    needed: need.essential.needed_by(sheet.household),
    missing,
    unconfirmed: min(missing, sheet.entered(need) - sheet.received(need)),
    missing_cost: need.essential.list_price * missing,
  }
}

pub data Summary {
  key id: Text,
  name: Text,
  arrived: time.Date,
  caseworker: Text,
  has_sign_in: Bool,
  lines_for_me: Int,
  lines_for_family: Int,
  questions: Int,
  missing: Int,
  figures: Figures,
}

export query list(user: User, db: State) -> List<Summary> {
  access.viewers(db, access.of_user(user)).map(viewer => summarize(db, viewer))
}

fn summarize(db: State, viewer: Viewer) -> Summary {
  (details, sheet) = (viewer.family.details, viewer.sheet(db))
  Summary {
    id: viewer.family_id,
    name: details.name,
    arrived: details.arrived,
    caseworker: account.name_of(db, details.caseworker_id),
    has_sign_in: db.sign_ins.count_by(it => it.family, viewer.family_id) > 0,
    lines_for_me: viewer.turn_count(db),
    lines_for_family: sheet.lines.count(line => line.stage() is :waiting),
    questions: sheet.lines.count(line => line.stage() is :questioned),
    missing: sheet.needs.sum(need => sheet.missing(need)),
    figures: sheet.figures(),
  }
}
