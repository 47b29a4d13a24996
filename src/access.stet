// Who may see and do what. Queries and mutations get their rows from these functions, and don't
// test the caller themselves.
import calls
import server/backend { Staff, Tx, User }
import ../share/roles { Role }
import ./state { Listing, State }

// Who is asking. Only this module can make one, so an export can't ask as someone else.
pub check Caller { pub readonly id: Text, pub readonly role: Role }

pub fn of_user(user: User) -> Caller { Caller { id: user.id, role: roles.with_rank(user.role) } }

pub fn of_staff(staff: Staff) -> Caller {
  Caller { id: staff.id, role: roles.with_rank(staff.role) }
}

// A mutation asks its transaction, which is also what `State.rules` goes by.
pub fn of_change(tx: Tx) -> Caller { Caller { id: tx.user_id, role: roles.with_rank(tx.role) } }

// ## The agency

pub type Duty = read_list | supervise | manage_staff

table has_duty(role: Role, duty: Duty) -> Bool {
  :admin                     | _          => true
  :supervisor                | :supervise => true
  :supervisor or :caseworker | :read_list => true
  _                          | _          => false
}

table Duty.refusal(self) -> Str {
  :read_list    => "Only the agency's staff can see that."
  :supervise    => "Only a supervisor can do that."
  :manage_staff => "Only an admin can see or change the staff's accounts."
}

pub fn Caller.duties(self) -> List<Duty> { Duty.all.filter(duty => has_duty(@role, duty)) }

pub fn Caller.permit(self, duty: Duty) {
  if not has_duty(@role, duty) { fail calls.forbidden(duty.refusal()) }
}

// The agency's list, by id, in the order that it was written.
pub fn essentials(db: State, caller: Caller) -> List<(Text, Listing)> {
  caller.permit(:read_list)
  db.essentials.all().to_list()
}
