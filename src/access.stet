// Who may see and do what. Queries and mutations get their rows from these functions, and don't
// test the caller themselves.
import calls
import server/backend { Staff, Tx, User }
import server/private_rows { Private, Reader }
import ../share/roles { Role }
import ../share/steps { Action }
import ./bill { Bill, SheetBill }
import ./line { Line, max_steps_in_a_row }
import ./sheet { Sheet }
import ./state { Family, State }

// Who is asking. Only this module can make one, so an export can't ask as someone else.
pub check Caller { pub readonly id: Text, pub readonly role: Role }

pub fn of_user(user: User) -> Caller { Caller { id: user.id, role: roles.with_rank(user.role) } }

pub fn of_staff(staff: Staff) -> Caller {
  Caller { id: staff.id, role: roles.with_rank(staff.role) }
}

// A mutation asks its transaction, which is also what `State.rules` goes by.
pub fn of_change(tx: Tx) -> Caller { Caller { id: tx.user_id, role: roles.with_rank(tx.role) } }

// ## The agency

pub type Duty = read_list | supervise | manage_staff

table has_duty(role: Role, duty: Duty) -> Bool {
  :admin                     | _          => true
  :supervisor                | :supervise => true
  :supervisor or :caseworker | :read_list => true
  _                          | _          => false
}

table Duty.refusal(self) -> Str {
  :read_list    => "Only the agency's staff can see that."
  :supervise    => "Only a supervisor can do that."
  :manage_staff => "Only an admin can see or change the staff's accounts."
}

pub fn Caller.duties(self) -> List<Duty> { Duty.all.filter(duty => has_duty(@role, duty)) }

pub fn Caller.permit(self, duty: Duty) {
  if not has_duty(@role, duty) { fail calls.forbidden(duty.refusal()) }
}

// ## One family's sheet

// What someone is to a family.
pub type Part = family | caseworker | supervisor

// A caller who may see one family's sheet. There's no other way to read one.
pub check Viewer {
  pub readonly family_id: Text,
  pub readonly family: Family,
  pub readonly part: Part,
  pub readonly caller: Caller,
  reader: Reader,
}

pub fn find_viewer(db: State, caller: Caller, family_id: Str) -> Viewer? {
  claim if result is some(found) {
    found.family_id == family_id and found.reader.owner == family_id and match found.part {
      :family => caller.role is :family and db.family_of(caller.id) == family_id
      :caseworker => caller.role is :caseworker and found.family.details.caseworker_id == caller.id
      :supervisor => caller.role is :supervisor | :admin
    }
  }

  claim if result is some(found) { identical(db.saved_family(family_id), some(found.family)) }

  reader = private_rows.read_as(family_id)
  stored = try db.families.get(family_id)
  family = try stored.read(reader)
  part: Part = match caller.role {
    :supervisor | :admin => :supervisor
    :caseworker if family.details.caseworker_id == caller.id => :caseworker
    :family if db.family_of(caller.id) == family_id => :family
    else => return none
  }

  Viewer { family_id, family, part, caller, reader }
}

// Someone who may not see a sheet can't tell whether it exists.
pub fn viewer(db: State, caller: Caller, family_id: Str) -> Viewer {
  find_viewer(db, caller, family_id) else fail calls.not_found("That isn't one of your sheets.")
}

// Every sheet that the caller may see, oldest first.
pub fn viewers(db: State, caller: Caller) -> List<Viewer> {
  claim every found in result {
    identical(db.saved_family(found.family_id), some(found.family))
  }

  claim every found in result {
    identical(find_viewer(db, caller, found.family_id), some(found))
  }

  claim every id: Text {
    if find_viewer(db, caller, id) is not none {
      any found in result { found.family_id == id }
    }
  }

  claim every i in 1..result.size { result[i - 1].family_id < result[i].family_id }

  db.families.all().keys().filter_map(id => find_viewer(db, caller, id))
}

// The family's lines with their ids, oldest first.
pub fn Viewer.lines(self, db: State) -> List<(Text, Line)> {
  claim identical(result, db.saved_rows(@family_id).map(row => (row.0.1, state.inside(row.1))))

  db.line_rows(@family_id).map(((key, stored)) => (copy key.1, @open(stored)))
}

pub fn Viewer.sheet(self, db: State, without: Str? = none) -> Sheet {
  claim if without is none { identical(result.lines, db.saved_lines(@family_id)) }
  claim if without is some(id) { identical(result.lines, db.other_lines(@family_id, id)) }
  claim identical(result.bills, db.saved_bills(@family_id))

  rows = db.line_rows(@family_id).filter(((key, _)) => key.1 != without)
  @family.sheet(rows.map(((_, stored)) => @open(stored)), @bills(db))
}

// The family's bills, oldest first.
pub fn Viewer.bills(self, db: State) -> List<SheetBill> {
  claim identical(result, db.saved_bills(@family_id))

  db.bill_rows(@family_id).map(((key, stored)) => SheetBill { id: key.1, bill: @open(stored) })
}

fn Viewer.open<T: Copy>(self, stored: Private<T>) -> T {
  claim identical(result, state.inside(stored))

  stored.read(@reader) else panic("a row's key begins with its owner")
}

// ## Bills

pub type BillAction = add | cancel

table bill_refusal(part: Part, action: BillAction) -> Str? {
  :caseworker | _       => none
  :supervisor | :cancel => none
  _           | :add    => "Only the family's caseworker can do that."
  _           | :cancel => "Only the family's caseworker or a supervisor can do that."
}

pub fn Viewer.permit_on_bills(self, action: BillAction) {
  if bill_refusal(@part, action) is some(reason) { fail calls.forbidden(reason) }
}

// A payment is entered as any line is.
pub fn Viewer.pays_bills(self) -> Bool { @part == part_for(:enter) }

// What the page offers, which is what `bill_to_cancel` allows.
pub fn Viewer.may_cancel(self, bill: Bill) -> Bool {
  bill_refusal(@part, :cancel) is none and bill.cancellation is none
}

pub fn Viewer.bill_to_cancel(self, db: State, id: Str) -> Bill {
  @permit_on_bills(:cancel)
  stored = db.bills.get((@family_id, id)) else fail calls.not_found("That bill isn't on the sheet.")
  bill = @open(stored)
  if bill.cancellation is not none { fail calls.invalid("This bill has already been cancelled.") }
  bill
}

// ## One line

pub fn Viewer.line(self, db: State, id: Str) -> Line {
  claim succeeds == (db.saved_line(@family_id, id) is not none)
  claim if succeeds { identical(db.saved_line(@family_id, id), some(result)) }

  @open(db.lines.get((@family_id, id)) else fail calls.not_found("That line isn't on the sheet."))
}

// Each step belongs to just one part, so no rank lets the staff answer for a family.
pub table part_for(action: Action) -> Part {
  :confirm or :question                                         => :family
  :enter or :correct or :attach or :reply or :withdraw or :move => :caseworker
  :accept or :send_back                                         => :supervisor
}

table Part.refusal(self) -> Str {
  :family     => "Only the family can say what has reached them."
  :caseworker => "Only the family's caseworker can do that."
  :supervisor => "Only a supervisor can do that."
}

pub fn Viewer.permit(self, action: Action) {
  if part_for(action) != @part { fail calls.forbidden(part_for(action).refusal()) }
}

fn Viewer.obstacle(self, db: State, line: Line, action: Action) -> Str? {
  // The limit on steps in a row never silences a family whose question isn't already standing.
  claim if action is :question and line.review is not :withdrawn {
    result is none or line.answer is :questioned
  }

  if action is :accept and @bar_to_accepting(db, line) is some(bar) { return bar.reason() }
  if line.obstacle(action) is some(reason) { return reason }
  if @is_one_too_many(line, action) {
    return "That's too many changes in a row, so someone else has to answer first."
  }

  none
}

fn Viewer.is_one_too_many(self, line: Line, action: Action) -> Bool {
  is_way_out = action is :withdraw or (action is :question and line.answer is not :questioned)
  @steps_in_a_row(line) >= max_steps_in_a_row and not is_way_out
}

// Whether the limit on steps in a row is keeping the viewer from one that they could otherwise
// take.
pub fn Viewer.must_wait(self, line: Line) -> Bool {
  Action.all.any(action => {
    part_for(action) == @part and line.obstacle(action) is none and @is_one_too_many(line, action)
  })
}

// How many steps the viewer's part has taken since another took one. A move doesn't start it again.
pub fn Viewer.steps_in_a_row(self, line: Line) -> Size {
  at = line.history.find_last_where(event => part_for(event.step.action()) != @part)
    else return line.history.size + (line.came_from?.steps_in_a_row else 0)
  line.history.size - 1 - at
}

pub fn Viewer.has_turn(self, db: State, line: Line) -> Bool {
  match line.stage() {
    :waiting => @part is :family
    :questioned | :returned => @part is :caseworker
    // If nobody may accept it, any supervisor can see to getting a tick that counts.
    :confirmed => @part is :supervisor and @bar_to_accepting(db, line) is none | some(:writers_tick)
    :accepted | :withdrawn | :moved => false
  }
}

pub fn Viewer.turn_count(self, db: State) -> Int {
  db.line_rows(@family_id)
    .count(((_, stored)) => stored.read(@reader) is some(line) and @has_turn(db, line))
}

// What the page offers, which is what `line_for` allows.
pub fn Viewer.actions(self, db: State, line: Line) -> List<Action> {
  Action.all.filter(action => part_for(action) == @part and @obstacle(db, line, action) is none)
}

// Returns the line if the viewer can take this action on it now, and otherwise says why not.
pub fn Viewer.line_for(self, db: State, id: Str, action: Action) -> Line {
  claim if succeeds { identical(db.saved_line(@family_id, id), some(result)) }

  @permit(action)
  line = @line(db, id)
  if @obstacle(db, line, action) is some(reason) { fail calls.invalid(reason) }
  line
}

// ## Who may accept a line

// A sign-in's givers are whoever gave it or sent it a new link.
pub type Bar =
  | writers_tick  // One of the line's writers is a giver of the sign-in that ticked it.
  | own_line      // The viewer is one of its writers.
  | own_sign_in   // The viewer is one of those givers.

pub table Bar.reason(self) -> Str {
  :writers_tick => "Nobody can accept this tick, since someone who entered, corrected or moved the line also gave the sign-in that confirmed it, or sent it a new link. Ask the family to question the line and then confirm it from a sign-in that someone else gave. If they have none, a supervisor who didn't write the line can give them one."
  :own_line     => "You wrote this line, so another supervisor has to accept it."
  :own_sign_in  => "You gave the sign-in that confirmed this, or sent it a new link, so another supervisor has to accept it."
}

// The bar on everyone comes first, since the other two send the viewer to another supervisor.
pub fn Viewer.bar_to_accepting(self, db: State, line: Line) -> Bar? {
  givers = givers_of_tick(db, line)
  if givers.any(giver_id => line.was_written_by(giver_id)) { return :writers_tick }
  if line.was_written_by(@caller.id) { return :own_line }
  if givers.has(@caller.id) { return :own_sign_in }
  none
}

fn givers_of_tick(db: State, line: Line) -> List<Text> {
  sign_in_id = line.ticked_by() else return []
  db.sign_in_records.get(sign_in_id)?.giver_ids else []
}
