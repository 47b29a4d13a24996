// Opening a family's sheet, and changing what it's based on.
import calls { Edit, Seen }
import server/backend { Staff, Tx }
import server/members { Member }
import server/private_rows { Private }
import ../share/needs { Need }
import ../share/roles { Role }
import ./access
import ./account
import ./essentials
import ./state { database, Family, State }

pub type Details = state.Details

pub data Caseworker { key id: Text, name: Text }

// Those who can be given a family.
export query caseworkers(staff: Staff) -> List<Caseworker> {
  access.of_staff(staff).permit(:supervise)
  working = database.members().list().items.filter(member => is_caseworker(member))
  working.map(member => Caseworker {
    id: member.id,
    name: account.name_of(database.state(), member.id),
  })
}

export mutation open(edit db: State, edit tx: Tx, details: Details) -> Text {
  access.of_change(tx).permit(:supervise)
  check_caseworker(tx.members.get(details.caseworker_id))
  id = tx.new_id()
  db.families.insert(id, Private(id, Family { details, needs: current_list(db) }))
  id
}

export mutation update(edit db: State, edit tx: Tx, id: Text, change: Edit<Details>) -> Details {
  caller = access.of_change(tx)
  caller.permit(:supervise)
  family = access.viewer(db, caller, id).family
  details = change.over(family.details)
  if details.allowance != family.details.allowance and db.lines.count_under(id) > 0 {
    fail calls.invalid("The allowance is fixed, now that the sheet has a line.")
  }

  if details.caseworker_id != family.details.caseworker_id {
    check_caseworker(tx.members.get(details.caseworker_id))
  }

  db.families.put(id, Private(id, Family { ..family, details }))
  details
}

// Replaces a family's copy of the list with the agency's, as the supervisor has just seen it.
export mutation renew_list(edit db: State, edit tx: Tx, id: Text, seen: Seen<List<Need>>) {
  caller = access.of_change(tx)
  caller.permit(:supervise)
  (family, needs) = (access.viewer(db, caller, id).family, current_list(db))
  seen.check_unchanged(needs)
  db.families.put(id, Private(id, Family { ..family, needs }))
}

// With an empty list, nothing would be held back and the whole allowance would look free.
fn current_list(db: State) -> List<Need> {
  needs = essentials.as_needs(db)
  if needs.is_empty() { fail calls.invalid("Write the list of essentials first.") }
  needs
}

fn is_caseworker(member: Member) -> Bool {
  member.role == Role.caseworker.rank and not member.disabled
}

fn check_caseworker(chosen: Member?) {
  if chosen is some(member) and is_caseworker(member) { return }
  fail calls.invalid("Choose someone who is working as a caseworker.")
}
