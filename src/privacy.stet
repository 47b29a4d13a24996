// Proves that no reply depends on a sheet that its caller may not see. Nothing calls this code.
// Each function makes the same call in two worlds, and compares the replies or the refusals.
// Add one for each new query or mutation that reads a sheet.
import calls { Edit, Seen }
import time
import server/backend { Tx, User }
import server/backend_uploads { SavedFile }
import ../share/entries { Entry }
import ../share/roles { Role }
import ../share/shortfall { Shortage }
import ../share/steps { Reason, Step }
import ../share/terms { Months, Terms }
import ./access
import ./bills
import ./line { Line }
import ./lines { Version }
import ./receipts
import ./sheets
import ./shown_lines
import ./sign_ins
import ./state { State }
import ./to_do

// This is the table in NOTES.md. It doesn't call access.stet, or a mistake there would change both.
spec fn may_see(db: State, user_id: Str, rank: Int, family_id: Str) -> Bool {
  if rank >= Role.supervisor.rank { return true }
  if rank == Role.caseworker.rank {
    return db.saved_family(family_id)?.details.caseworker_id == user_id
  }

  db.sign_ins.row(user_id)?.family_id == family_id
}

// Any sheet that the user may not see can differ in any way, or be in just one of the two worlds.
spec fn look_alike(one: State, other: State, user_id: Str, rank: Int) -> Bool {
  differ_only_in_sheets(one, other) and every id: Text {
    if may_see(one, user_id, rank, id) or may_see(other, user_id, rank, id) {
      have_same_sheet(one, other, id)
    }
  }
}

spec fn differ_only_in_sheets(one: State, other: State) -> Bool {
  identical(one, State { ..other, families: one.families, lines: one.lines, bills: one.bills })
}

spec fn have_same_sheet(one: State, other: State, family_id: Str) -> Bool {
  identical(one.families.row(family_id), other.families.row(family_id))
    and identical(one.saved_rows(family_id), other.saved_rows(family_id))
    and identical(one.saved_bill_rows(family_id), other.saved_bill_rows(family_id))
    and every id: Text {
      identical(one.lines.row((family_id, id)), other.lines.row((family_id, id)))
        and identical(one.bills.row((family_id, id)), other.bills.row((family_id, id)))
    }
}

type Outcome<T, E> = replied(T) | refused(E)

fn outcome<T, E>(call: fn() -> T fails E) -> Outcome<T, E> {
  :replied(call() catch refusal { return :refused(refusal) })
}

inline fn agree<T, E>(one: State, other: State, call: fn(State) -> T fails E) -> ProofOnly<Bool> {
  (first, second) = (outcome(() => call(one)), outcome(() => call(other)))
  proof_only(identical(first, second))
}

// A server that showed nothing would leak nothing, so this says that the right people do get in.
pub fn the_right_people_see_a_sheet(user: User, db: State, id: Text) -> Bool fails nothing {
  proved require may_see(db, user.id, user.role, id) and db.families.row(id)?.owner == id
  claim result

  prove access.find_viewer(db, access.of_user(user), id) is not none
  outcome(() => sheets.get(user, db, id)) is :replied(_)
    and outcome(() => sheets.list(user, db)) is :replied(listed)
    and listed.any(it => it.id == id)
}

// ## Reading

pub fn no_leak_by_sheet(user: User, one: State, other: State, id: Text) -> ProofOnly<Bool>
    fails nothing {
  proved require look_alike(one, other, user.id, user.role)
  claim result

  proof same_shown(user, one, other, id)
  agree(one, other, db => sheets.get(user, db, id))
}

pub fn no_leak_by_own_sheet(user: User, one: State, other: State) -> ProofOnly<Bool> fails nothing {
  proved require look_alike(one, other, user.id, user.role)
  claim result

  proof {
    if one.sign_ins.row(user.id) is some(sign_in) {
      same_shown(user, one, other, sign_in.family_id)
    }
  }

  agree(one, other, db => sheets.own(user, db))
}

pub fn no_leak_by_receipt(
  user: User,
  one: State,
  other: State,
  family_id: Str,
  id: Str,
) -> ProofOnly<Bool> fails nothing {
  proved require look_alike(one, other, user.id, user.role)
  claim result

  agree(one, other, db => receipts.find(user, db, family_id, id))
}

pub fn no_leak_by_sign_ins(user: User, one: State, other: State, id: Str) -> ProofOnly<Bool>
    fails nothing {
  proved require look_alike(one, other, user.id, user.role)
  claim result

  agree(one, other, db => sign_ins.account_ids(user, db, id))
}

pub fn no_leak_by_family_list(user: User, one: State, other: State) -> ProofOnly<Bool>
    fails nothing {
  proved require look_alike(one, other, user.id, user.role)
  claim result

  first = outcome(() => sheets.list(user, one))
  second = outcome(() => sheets.list(user, other))
  proof same_viewers(user, one, other)
  prove every viewer in access.viewers(one, access.of_user(user)) {
    if sheets.summarize(one, viewer) returns a and sheets.summarize(other, viewer) returns b {
      identical(a, b)
    }
  } by {
    same_summary(one, other, viewer)
  }

  proof_only(identical(first, second))
}

pub fn no_leak_by_to_do_list(user: User, one: State, other: State) -> ProofOnly<Bool>
    fails nothing {
  proved require look_alike(one, other, user.id, user.role)
  claim result

  first = outcome(() => to_do.list(user, one))
  second = outcome(() => to_do.list(user, other))
  proof same_access(user, one, other)
  proof same_viewers(user, one, other)
  prove every viewer in access.viewers(one, access.of_user(user)) {
    if to_do.waiting_for(one, viewer) returns a and to_do.waiting_for(other, viewer) returns b {
      identical(a, b)
    }
  } by {
    same_waiting(one, other, viewer)
  }

  proof_only(identical(first, second))
}

pub fn no_leak_by_due_bills(
  user: User,
  one: State,
  other: State,
  today: time.Date,
) -> ProofOnly<Bool> fails nothing {
  proved require look_alike(one, other, user.id, user.role)
  claim result

  first = outcome(() => to_do.bills(user, one, today))
  second = outcome(() => to_do.bills(user, other, today))
  proof same_viewers(user, one, other)
  prove every viewer in access.viewers(one, access.of_user(user)) {
    if to_do.due_bills(one, viewer, today) returns a
        and to_do.due_bills(other, viewer, today) returns b {
      identical(a, b)
    }
  } by {
    same_due_bills(one, other, viewer, today)
  }

  proof_only(identical(first, second))
}

pub fn no_leak_by_to_do_count(
  user: User,
  one: State,
  other: State,
  today: time.Date,
) -> ProofOnly<Bool> fails nothing {
  proved require look_alike(one, other, user.id, user.role)
  claim result

  first = outcome(() => to_do.count(user, one, today))
  second = outcome(() => to_do.count(user, other, today))
  proof same_viewers(user, one, other)
  prove every viewer in access.viewers(one, access.of_user(user)) {
    if viewer.turn_count(one) returns a and viewer.turn_count(other) returns b { a == b }
  }

  prove every viewer in access.viewers(one, access.of_user(user)) {
    if to_do.due_bills(one, viewer, today) returns a
        and to_do.due_bills(other, viewer, today) returns b {
      identical(a, b)
    }
  } by {
    same_due_bills(one, other, viewer, today)
  }

  proof_only(identical(first, second))
}

// ## Writing

inline fn dry_run<T, E>(saved: State, caller: Tx, call: fn(edit State, edit Tx) -> T fails E) -> T
    fails E {
  var db = copy saved, tx = copy caller

  // allow(lost-edit): only the reply is compared.
  call(edit db, edit tx)
}

pub fn no_leak_by_entering(
  caller: Tx,
  one: State,
  other: State,
  id: Text,
  entry: Entry,
) -> ProofOnly<Bool> fails nothing {
  proved require look_alike(one, other, caller.user_id, caller.role)
  claim result

  agree(
    one,
    other,
    saved => dry_run(saved, caller, (db, tx) => lines.enter(edit db, edit tx, id, entry)),
  )
}

pub fn no_leak_by_correcting(
  caller: Tx,
  one: State,
  other: State,
  seen: Seen<Version>,
  change: Edit<Entry>,
) -> ProofOnly<Bool> fails nothing {
  proved require look_alike(one, other, caller.user_id, caller.role)
  claim result

  agree(
    one,
    other,
    saved => dry_run(saved, caller, (db, tx) => lines.correct(edit db, edit tx, seen, change)),
  )
}

pub fn no_leak_by_attaching(
  caller: Tx,
  one: State,
  other: State,
  family_id: Str,
  id: Str,
  file: SavedFile,
  receipts_known: Int?,
) -> ProofOnly<Bool> fails nothing {
  proved require look_alike(one, other, caller.user_id, caller.role)
  claim result

  agree(
    one,
    other,
    saved => dry_run(
      saved,
      caller,
      (db, tx) => receipts.save_receipt(edit db, tx, family_id, id, file, receipts_known),
    ),
  )
}

pub fn no_leak_by_other_steps(
  caller: Tx,
  one: State,
  other: State,
  seen: Seen<Version>,
  step: Step,
) -> ProofOnly<Bool> fails nothing {
  proved require look_alike(one, other, caller.user_id, caller.role)
  claim result

  spec family_id = seen.value.family_id
  prove identical(
    access.find_viewer(one, access.of_change(caller), family_id),
    access.find_viewer(other, access.of_change(caller), family_id),
  )
  prove if access.find_viewer(one, access.of_change(caller), family_id) is not none {
    identical(
      one.lines.row((family_id, seen.value.id)),
      other.lines.row((family_id, seen.value.id)),
    )
  }

  agree(one, other, saved => dry_run(saved, caller, (db, tx) => match step {
    :entered(_) | :corrected(_) | :attached | :moved_out | :moved_in(_) => {}
    :replied(reason) => lines.reply(edit db, edit tx, seen, reason)
    :withdrawn(reason) => lines.withdraw(edit db, edit tx, seen, reason)
    :confirmed => lines.confirm(edit db, edit tx, seen)
    :questioned(asked) => lines.question(edit db, edit tx, seen, asked)
    :accepted => lines.accept(edit db, edit tx, seen)
    :returned(reason) => lines.send_back(edit db, edit tx, seen, reason)
  }))
}

pub fn no_leak_by_moving(
  caller: Tx,
  one: State,
  other: State,
  seen: Seen<Version>,
  to_family_id: Text,
) -> ProofOnly<Bool> fails nothing {
  proved require look_alike(one, other, caller.user_id, caller.role)
  claim result

  spec (family_id, mover) = (seen.value.family_id, access.of_change(caller))
  prove identical(
    access.find_viewer(one, mover, family_id),
    access.find_viewer(other, mover, family_id),
  )
  prove identical(
    access.find_viewer(one, mover, to_family_id),
    access.find_viewer(other, mover, to_family_id),
  )
  prove if access.find_viewer(one, mover, family_id) is not none {
    identical(
      one.lines.row((family_id, seen.value.id)),
      other.lines.row((family_id, seen.value.id)),
    )
  }

  prove if access.find_viewer(one, mover, to_family_id) is some(viewer)
      and viewer.sheet(one) returns first
      and viewer.sheet(other) returns second {
    identical(first, second)
  }

  agree(
    one,
    other,
    saved => dry_run(saved, caller, (db, tx) => lines.move(edit db, edit tx, seen, to_family_id)),
  )
}

pub fn no_leak_by_adding_bills(
  caller: Tx,
  one: State,
  other: State,
  id: Text,
  first: Terms,
  months: Months,
) -> ProofOnly<Bool> fails nothing {
  proved require look_alike(one, other, caller.user_id, caller.role)
  claim result

  agree(
    one,
    other,
    saved => dry_run(saved, caller, (db, tx) => bills.add(edit db, edit tx, id, first, months)),
  )
}

pub fn no_leak_by_cancelling(
  caller: Tx,
  one: State,
  other: State,
  family_id: Text,
  id: Text,
  reason: Reason,
) -> ProofOnly<Bool> fails nothing {
  proved require look_alike(one, other, caller.user_id, caller.role)
  claim result

  agree(
    one,
    other,
    saved => dry_run(
      saved,
      caller,
      (db, tx) => bills.cancel(edit db, edit tx, family_id, id, reason),
    ),
  )
}

// ## Lemmas

proof fn same_viewer(user: User, one: State, other: State, id: Str) {
  require look_alike(one, other, user.id, user.role)
  claim identical(
    access.find_viewer(one, access.of_user(user), id),
    access.find_viewer(other, access.of_user(user), id),
  )
}

proof fn same_viewers(user: User, one: State, other: State) {
  require look_alike(one, other, user.id, user.role)

  spec caller = access.of_user(user)
  claim if access.viewers(one, caller) returns first
      and access.viewers(other, caller) returns second {
    identical(first, second)
      and every viewer in first { have_same_sheet(one, other, viewer.family_id) }
  }

  same_access(user, one, other)
  if access.viewers(one, caller) returns first and access.viewers(other, caller) returns second {
    same_members_sorted(first, second, (a, b) => a.family_id < b.family_id)
  }
}

proof fn same_shown(user: User, one: State, other: State, id: Str) {
  require look_alike(one, other, user.id, user.role)
  claim if access.find_viewer(one, access.of_user(user), id) is some(viewer)
      and sheets.show(one, viewer) returns first
      and sheets.show(other, viewer) returns second {
    identical(first, second)
  }

  if access.find_viewer(one, access.of_user(user), id) is some(viewer) {
    same_access(user, one, other)
    same_show(one, other, viewer)
  }
}

// A moved line names another sheet, so what's shown of it depends on who may see that one.
spec fn have_same_access(one: State, other: State, caller: access.Caller) -> Bool {
  every id: Text {
    identical(access.find_viewer(one, caller, id), access.find_viewer(other, caller, id))
  }
}

proof fn same_access(user: User, one: State, other: State) {
  require look_alike(one, other, user.id, user.role)

  spec caller = access.of_user(user)
  claim have_same_access(one, other, caller)

  prove every id: Text {
    identical(access.find_viewer(one, caller, id), access.find_viewer(other, caller, id))
  } by {
    same_viewer(user, one, other, id)
  }
}

proof fn same_show(one: State, other: State, viewer: access.Viewer) {
  require differ_only_in_sheets(one, other) and have_same_access(one, other, viewer.caller)
  require have_same_sheet(one, other, viewer.family_id)
  require identical(one.saved_family(viewer.family_id), some(viewer.family))
  claim if sheets.show(one, viewer) returns first and sheets.show(other, viewer) returns second {
    identical(first, second)
  }

  if viewer.lines(one) returns saved and viewer.sheet(one).warnings() returns warnings {
    same_lines(one, other, viewer, saved, warnings)
  }
}

proof fn same_lines(
  one: State,
  other: State,
  viewer: access.Viewer,
  saved: [(Text, Line)],
  warnings: [Shortage],
) {
  require differ_only_in_sheets(one, other) and have_same_access(one, other, viewer.caller)
  require saved.size == warnings.size
  claim if shown_lines.all(one, viewer, saved, warnings) returns first
      and shown_lines.all(other, viewer, saved, warnings) returns second {
    identical(first, second)
  }

  prove every i, (id, line) in saved {
    if shown_lines.show(one, viewer, id, line, warnings[i]) returns a
        and shown_lines.show(other, viewer, id, line, warnings[i]) returns b {
      identical(a, b)
    }
  }
}

proof fn same_summary(one: State, other: State, viewer: access.Viewer) {
  require differ_only_in_sheets(one, other)
  require have_same_sheet(one, other, viewer.family_id)
  require identical(one.saved_family(viewer.family_id), some(viewer.family))
  claim if sheets.summarize(one, viewer) returns first
      and sheets.summarize(other, viewer) returns second {
    identical(first, second)
  }

  prove if viewer.turn_count(one) returns a and viewer.turn_count(other) returns b { a == b }
}

proof fn same_waiting(one: State, other: State, viewer: access.Viewer) {
  require differ_only_in_sheets(one, other) and have_same_access(one, other, viewer.caller)
  require have_same_sheet(one, other, viewer.family_id)
  require identical(one.saved_family(viewer.family_id), some(viewer.family))
  claim if to_do.waiting_for(one, viewer) returns first
      and to_do.waiting_for(other, viewer) returns second {
    identical(first, second)
  }

  prove if viewer.turn_count(one) returns a and viewer.turn_count(other) returns b { a == b }

  same_show(one, other, viewer)
}

proof fn same_due_bills(one: State, other: State, viewer: access.Viewer, today: time.Date) {
  require differ_only_in_sheets(one, other)
  require have_same_sheet(one, other, viewer.family_id)
  claim if to_do.due_bills(one, viewer, today) returns first
      and to_do.due_bills(other, viewer, today) returns second {
    identical(first, second)
  }
}
