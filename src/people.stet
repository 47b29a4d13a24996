// What admins do to the staff's accounts. They can also demote or disable each other. Nobody can
// change their own, so an admin is always left.
//
// Nothing here sets a password or an address, since whoever can do that can sign in as anyone, and
// read what's private to them. People choose their own passwords, by a link that's mailed to them.
import calls
import server/backend { After, Staff, Tx }
import server/members
import server/password_reset
import ../share/roles { Role }
import ./access
import ./account { UserName }
import ./account_mail
import ./state { database, State }

// If the role went to whoever joined first, a stranger could take over a new server. If no admin
// can sign in, a new ADMIN_EMAIL adds another, who can then disable the old ones.
pub fn add_first_admin() {
  members.add_admin_from_env_with(
    "ADMIN_EMAIL",
    "ADMIN_PASSWORD",
    database,
    Role.admin.rank,
    (draft, admin) => { draft.state.names.insert(admin.id, "Admin") },
  )
}

pub data Person {
  key id: Text,
  name: Text,
  email: Text,
  role: Role,
  is_invited: Bool,
  is_disabled: Bool,
  may_change: Bool,
}

pub fn is_staff(member: members.Member) -> Bool { member.role >= Role.caseworker.rank }

export query list(staff: Staff) -> List<Person> {
  access.of_staff(staff).permit(:manage_staff)
  database.members().list().items.filter(member => is_staff(member)).map(member => Person {
    id: member.id,
    name: account.name_of(database.state(), member.id),
    email: member.name,
    role: roles.with_rank(member.role),
    is_invited: member.invited,
    is_disabled: member.disabled,
    may_change: member.id != staff.id,
  })
}

// Adds a member, and mails them a link. Until they've used it, inviting them again sends a new one.
// Checking the mail settings needs a port, which a transaction can't use. So this returns `After`,
// and Invitation's `save` is the transaction.
export mutation invite(
  staff: Staff,
  name: UserName,
  email: Text,
  role: Role,
) -> After<Invitation, ()> {
  access.of_staff(staff).permit(:manage_staff)
  account_mail.check_can_send()
  After(Invitation { name, email, role })
}

data Invitation { name: UserName, email: Text, role: Role }

Invitation is backend.Change {
  fn save(self, staff: Staff, edit db: State, edit tx: Tx) {
    access.of_change(tx).permit(:manage_staff)
    check_is_staff(tx.members.any_by_name(@email))
    member = password_reset.invite(edit tx, @email, members.as_staff(staff), database)
    give_role(db, edit tx, staff, member.id, @role)
    db.names.put(member.id, @name)
  }
}

// Removes someone who hasn't accepted, which ends their link and frees their address.
export mutation withdraw(staff: Staff, edit db: State, edit tx: Tx, id: Text) {
  access.of_change(tx).permit(:manage_staff)
  check_is_staff(tx.members.get(id))
  members.withdraw_invitation(edit tx, id, members.as_staff(staff), database)
  db.names.remove(id)
}

export mutation set_role(staff: Staff, edit db: State, edit tx: Tx, id: Text, role: Role) {
  access.of_change(tx).permit(:manage_staff)
  check_is_staff(tx.members.get(id))
  give_role(db, edit tx, staff, id, role)
}

// For someone who has left. They're signed out and can't sign in, and their rows stay.
export mutation set_disabled(
  staff: Staff,
  edit _db: State,
  edit tx: Tx,
  id: Text,
  is_disabled: Bool,
) {
  access.of_change(tx).permit(:manage_staff)
  check_is_staff(tx.members.get(id))
  if is_disabled {
    members.disable(edit tx, id, members.as_staff(staff), database)
  } else {
    members.enable(edit tx, id, members.as_staff(staff), database)
  }
}

fn check_is_staff(existing: members.Member?) {
  if existing is some(member) and not is_staff(member) { fail belongs_to_a_family() }
}

fn belongs_to_a_family() -> calls.CallError {
  calls.invalid("That's a family's sign-in, so it can't be one of the staff's.")
}

// An account that could cross between a family and the staff could confirm its own spending.
// main.stet keeps any other mutation from setting a role.
pub fn give_role(db: State, edit tx: Tx, staff: Staff, id: Str, role: Role) {
  proved require tx.role >= Role.admin.rank
  claim before members.set_role(_, given_to, rank, _, _) {
    rank > Role.family.rank and db.sign_ins.row(given_to) is none
  }

  if role is :family {
    fail calls.invalid("A family's sign-in is given on their sheet.")
  }

  if db.sign_ins.has(id) { fail belongs_to_a_family() }
  members.set_role(edit tx, id, role.rank, members.as_staff(staff), database)
}
