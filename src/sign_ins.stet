// A family's own accounts. A supervisor gives these, because a caseworker who could would be able
// to invite themselves and confirm their own spending.
import calls
import server/backend { After, Staff, Tx, User }
import server/members
import server/password_reset
import server/rules
import ../share/roles { Role }
import ./access
import ./account { UserName }
import ./account_mail
import ./state { database, SignIn, SignInRecord, State }

pub data FamilyMember { key id: Text, name: Text, email: Text, is_invited: Bool }

// The family sees this too, so they know who can answer in their name.
export query list(user: User, family_id: Text) -> List<FamilyMember> {
  account_ids(user, database.state(), family_id).filter_map(id => {
    member = try database.members().get(id)
    name = account.name_of(database.state(), id)
    FamilyMember { id, name, email: member.name, is_invited: member.invited }
  })
}

pub fn account_ids(user: User, db: State, family_id: Str) -> List<Text> {
  viewer = access.viewer(db, access.of_user(user), family_id)
  db.sign_ins.all_with_key(it => it.family, viewer.family_id).keys()
}

// Mails them a link to choose a password. Until they've used it, inviting them again sends a new
// one.
export mutation invite(
  staff: Staff,
  family_id: Text,
  name: UserName,
  email: Text,
) -> After<Invitation, ()> {
  access.of_staff(staff).permit(:supervise)
  account_mail.check_can_send()
  After(Invitation { family_id, name, email })
}

data Invitation { family_id: Text, name: UserName, email: Text }

Invitation is backend.Change {
  fn save(self, staff: Staff, edit db: State, edit tx: Tx) {
    caller = access.of_change(tx)
    caller.permit(:supervise)
    family_id = access.viewer(db, caller, @family_id).family_id
    if tx.members.any_by_name(@email) is some(known) and db.family_of(known.id) != family_id {
      fail address_is_taken()
    }

    member = password_reset.invite(edit tx, @email, members.as_staff(staff), database)
    if tx.members.get(member.id)?.role != Role.family.rank { fail address_is_taken() }
    db.names.put(member.id, @name)
    db.sign_ins.put(member.id, SignIn { family_id })

    var record = db.sign_in_records.get(member.id) else SignInRecord { email: member.name }
    if not record.giver_ids.has(caller.id) { record.giver_ids.push(caller.id) }
    db.sign_in_records.put(member.id, record)
  }
}

fn address_is_taken() -> calls.CallError {
  calls.invalid("That address belongs to the staff or to another family.", field: "email")
}

// Their name and their record are kept, for the history of the lines that they answered.
export mutation remove(staff: Staff, edit db: State, edit tx: Tx, id: Text) {
  access.of_change(tx).permit(:supervise)
  if not db.sign_ins.has(id) {
    fail calls.not_found("That sign-in has already been removed.")
  }

  members.remove_account(edit tx, id, members.as_staff(staff), database)
  db.sign_ins.remove(id)
}

// An earlier release kept no records. Its sign-ins' addresses are still in their accounts, but who
// gave them isn't known.
pub fn add_missing_records() {
  database.change(rules.no_caller(), (db, tx) => copy_addresses(edit db, tx.members))
}

fn copy_addresses(edit db: State, accounts: members.Members) {
  for id in db.sign_ins.all().keys() {
    if not db.sign_in_records.has(id) and accounts.get(id) is some(member) {
      db.sign_in_records.put(id, SignInRecord { email: member.name })
    }
  }
}
