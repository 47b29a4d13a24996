// A family's sheet as its screens show it, and the list of those that someone may see.
import time
import server/backend { User }
import ../share/money { Money }
import ../share/needs { Essential, Household, Need }
import ./access { Part, Viewer }
import ./account
import ./bill { SheetBill }
import ./essentials
import ./line { Line }
import ./sheet { Figures, Sheet }
import ./sheet_spec
import ./shown_bills { ShownBill }
import ./shown_lines { ShownLine }
import ./state { Details, Family, State }

pub data ShownNeed {
  key id: Text,
  essential: Essential,
  needed: Int,
  missing: Int,
  unconfirmed: Int,  // how many of the missing ones are on the sheet, but haven't been ticked
  to_find: Int,      // the missing ones that the family isn't being asked about
  spare: Int,        // how many more than are needed have been confirmed, or are being asked about
  questioned: Int,
  missing_cost: Money,
}

// The agency's list, if it has changed since it was copied, and what it would hold back.
pub data NewerList { needs: List<Need>, held_back: Money }

pub data ShownSheet {
  id: Text,
  details: Details,
  caseworker: Text,
  part: Part,
  figures: Figures,
  short_by: Money,  // how short the bills are
  needs: List<ShownNeed>,
  lines: List<ShownLine>,
  bills: List<ShownBill>,
  newer_list: NewerList?,
}

export query get(user: User, db: State, id: Text) -> ShownSheet {
  claim if succeeds {
    result.id == id
      and result.has_true_sums(db)
      and result.has_every_line(db)
      and result.has_every_bill(db)
      and result.has_true_warnings(db)
  }

  show(db, access.viewer(db, access.of_user(user), id))
}

// This is none for the staff.
export query own(user: User, db: State) -> ShownSheet? {
  claim if succeeds { result?.id == db.sign_ins.row(user.id)?.family_id }
  claim if succeeds and result is some(shown) {
    shown.has_true_sums(db)
      and shown.has_every_line(db)
      and shown.has_every_bill(db)
      and shown.has_true_warnings(db)
  }

  show(db, access.viewer(db, access.of_user(user), try db.family_of(user.id)))
}

pub fn show(db: State, viewer: Viewer) -> ShownSheet {
  proved require identical(db.saved_family(viewer.family_id), some(viewer.family))
  claim result.id == viewer.family_id
    and result.has_true_sums(db)
    and result.has_every_line(db)
    and result.has_every_bill(db)
    and result.has_true_warnings(db)

  sheet = viewer.sheet(db)
  ShownSheet {
    id: viewer.family_id,
    details: viewer.family.details,
    caseworker: account.name_of(db, viewer.family.details.caseworker_id),
    part: viewer.part,
    figures: sheet.figures(),
    short_by: sheet.short_by(),
    needs: show_needs(sheet),
    lines: shown_lines.all(db, viewer, viewer.lines(db), sheet.warnings()),
    bills: shown_bills.all(db, viewer, sheet),
    newer_list: if viewer.part is :supervisor { newer_list(db, sheet) } else { none },
  }
}

fn newer_list(db: State, sheet: Sheet) -> NewerList? {
  needs = essentials.as_needs(db)
  if needs == sheet.needs or needs.is_empty() { return none }
  NewerList { needs, held_back: Sheet { ..sheet, needs }.figures().held_back }
}

fn show_needs(sheet: Sheet) -> List<ShownNeed> {
  claim describe(result, sheet.needs, sheet.household, sheet.lines)

  needs = sheet.needs.filter(need => need.essential.needed_by(sheet.household) > 0)
  needs.map(need => show_need(sheet, need))
}

fn show_need(sheet: Sheet, need: Need) -> ShownNeed {
  claim result.describes(need, sheet.household, sheet.lines)

  missing = sheet.missing(need)
  (awaited, questioned) = (sheet.count(need, :waiting), sheet.count(need, :questioned))
  ShownNeed {
    id: need.id,
    essential: need.essential,
    needed: need.essential.needed_by(sheet.household),
    missing,
    unconfirmed: min(missing, awaited + questioned),
    to_find: max(0, missing - awaited),
    spare: max(0, -sheet.gap(need).count),
    questioned,
    missing_cost: need.essential.list_price * missing,
  }
}

pub data Summary {
  key id: Text,
  name: Text,
  arrived: time.Date,
  caseworker_id: Text,
  caseworker: Text,
  has_sign_in: Bool,
  lines_for_me: Int,
  lines_for_family: Int,
  questions: Int,
  missing: Int,
  first_unpaid: time.Date?,  // the earliest due date of a bill with something unpaid
  figures: Figures,
}

export query list(user: User, db: State) -> List<Summary> {
  claim succeeds and every summary in result { summary.has_true_sums(db) }

  summarize_all(db, access.viewers(db, access.of_user(user)))
}

// The proof in privacy.stet needs these claims to follow the `map`.
fn summarize_all(db: State, viewers: [Viewer]) -> List<Summary> {
  proved require every it in viewers { identical(db.saved_family(it.family_id), some(it.family)) }
  claim result.size == viewers.size
  claim every i, viewer in viewers {
    summarize(db, viewer) returns _ and identical(result[i], summarize(db, viewer))
  }

  viewers.map(viewer => summarize(db, viewer))
}

pub fn summarize(db: State, viewer: Viewer) -> Summary {
  proved require identical(db.saved_family(viewer.family_id), some(viewer.family))
  claim result.id == viewer.family_id and result.has_true_sums(db)

  (details, sheet) = (viewer.family.details, viewer.sheet(db))
  Summary {
    id: viewer.family_id,
    name: details.name,
    arrived: details.arrived,
    caseworker_id: details.caseworker_id,
    caseworker: account.name_of(db, details.caseworker_id),
    has_sign_in: db.sign_ins.count_by(it => it.family, viewer.family_id) > 0,
    lines_for_me: viewer.turn_count(db),
    lines_for_family: sheet.lines.count(line => line.stage() is :waiting),
    questions: sheet.lines.count(line => line.has_open_question()),
    missing: sheet.needs.sum(need => sheet.missing(need)),
    first_unpaid: sheet.bills
      .filter(it => sheet.unpaid_on(it) > 0)
      .map(it => it.bill.terms.due)
      .min(),
    figures: sheet.figures(),
  }
}

// ## What the claims above mean

// Its figures and its missing essentials are those of the saved family that it names.
pub spec fn ShownSheet.has_true_sums(self, db: State) -> Bool {
  family = db.saved_family(@id) else return false
  lines = db.saved_lines(@id)
  @details == family.details
    and are_true(@figures, family, lines, db.saved_bills(@id))
    and describe(@needs, family.needs, family.details.household, lines)
}

spec fn describe(shown: [ShownNeed], listed: [Need], household: Household, lines: [Line]) -> Bool {
  needs = listed.filter(need => sheet_spec.needed(need.essential, household) > 0)
  shown.size == needs.size and every i, need in needs { shown[i].describes(need, household, lines) }
}

spec fn ShownNeed.describes(self, need: Need, household: Household, lines: [Line]) -> Bool {
  @id == need.id
    and @essential == need.essential
    and @needed == sheet_spec.needed(need.essential, household)
    and @missing == sheet_spec.missing(need, household, lines)
    and @to_find == sheet_spec.to_find(need, household, lines)
    and @questioned == lines.sum(line => sheet_spec.questioned_on(line, need))
    and @missing_cost == need.essential.list_price * @missing
}

// Each line is shown as it's written, with the version that a tick for it has to name.
spec fn ShownSheet.has_every_line(self, db: State) -> Bool {
  rows = db.saved_rows(@id)
  @lines.size == rows.size
    and every i, row in rows { @lines[i].describes(row.0, state.inside(row.1)) }
}

spec fn ShownSheet.has_every_bill(self, db: State) -> Bool {
  shown_bills.are_true(@bills, db.saved_bills(@id), db.saved_lines(@id))
}

spec fn ShownSheet.has_true_warnings(self, db: State) -> Bool {
  Family { details, needs } = db.saved_family(@id) else return false
  Details { allowance, household, .. } = details
  (lines, bills) = (db.saved_lines(@id), db.saved_bills(@id))
  @short_by == sheet_spec.short_by(allowance, needs, household, lines, bills)
    and @lines.size == lines.size
    and every i, shown in @lines {
      shown.warning.essentials == sheet_spec.warning(allowance, needs, household, lines, i)
        and shown.warning.bills
          == sheet_spec.bills_warning(allowance, needs, household, lines, bills, i)
    }
}

spec fn Summary.has_true_sums(self, db: State) -> Bool {
  family = db.saved_family(@id) else return false
  (household, lines) = (family.details.household, db.saved_lines(@id))
  @name == family.details.name
    and are_true(@figures, family, lines, db.saved_bills(@id))
    and @missing == family.needs.sum(need => sheet_spec.missing(need, household, lines))
}

spec fn are_true(figures: Figures, family: Family, lines: [Line], bills: [SheetBill]) -> Bool {
  figures.allowance == family.details.allowance
    and figures.spent == lines.sum(line => sheet_spec.spent_on(line))
    and figures.handed_over == lines.sum(line => sheet_spec.handed_over_on(line))
    and figures.being_checked == lines.sum(line => sheet_spec.being_checked_on(line))
    and figures.remaining
      == figures.allowance - figures.spent - figures.handed_over - figures.being_checked
    and figures.missing_cost
      == sheet_spec.missing_cost(family.needs, family.details.household, lines)
    and figures.held_back == min(figures.missing_cost, figures.remaining)
    and figures.has_bills == (bills.size > 0)
    and figures.unpaid == sheet_spec.unpaid(bills, lines)
    and figures.kept_for_bills == min(figures.unpaid, figures.remaining - figures.held_back)
    and figures.free == figures.remaining - figures.held_back - figures.kept_for_bills
}
