// The rules about a family's sign-ins that every change has to follow.
part of state

fn check_sign_ins(before: State, after: State, edit tx: saved_state.Tx) {
  is_supervisor = tx.role >= Role.supervisor.rank

  same_sign_ins = after.sign_ins.all_changes(before.sign_ins, (_, _, _) => false)
  kept_sign_ins =
    tx.keeps_rule("only a supervisor gives a family a sign-in", same_sign_ins or is_supervisor)
  proved require kept_sign_ins

  // A proof doesn't know that a change begins with no new roles, so `people.give_role` has the
  // claim for this one.
  stay_apart = tx.members.new_roles()
    .all(given => given.role > Role.family.rank and not after.sign_ins.has(given.id))
  tx.guard_rule("no account moves between a family and the staff", stay_apart)

  not_staff = after.sign_ins.all_changes(before.sign_ins, (id, _, sign_in) => {
    sign_in is none or tx.members.get(id)?.role == Role.family.rank
  })

  kept_apart = tx.keeps_rule("none of the staff is given a family's sign-in", not_staff)
  proved require kept_apart

  names_giver = after.sign_ins.all_changes(before.sign_ins, (id, _, sign_in) => {
    sign_in is none or after.gave(tx.user_id, id)
  })

  kept_giver = tx.keeps_rule("whoever gives a sign-in is recorded", names_giver)
  proved require kept_giver

  only_grows = after.sign_in_records.all_changes(before.sign_in_records, (_, was, now) => {
    earlier = was else return true
    now is some(record)
      and record.email == earlier.email
      and earlier.giver_ids.all(id => record.giver_ids.has(id))
  })

  kept_records = tx.keeps_rule("a sign-in's address and givers are never lost", only_grows)
  proved require kept_records
}

fn State.gave(self, user_id: Str, sign_in_id: Str) -> Bool {
  // Two rules rest on this, so it says for itself what it means.
  claim result
    == (@sign_in_records.row(sign_in_id) is some(record) and record.giver_ids.has(user_id))

  @sign_in_records.get(sign_in_id) is some(record) and record.giver_ids.has(user_id)
}
